// Everything that has happened to an offer, newest first.
import widgets/relative_time { RelativeTime }
import ../../src/offer { Move }
import ../../src/offers { Entry }
import ./words { money, units }

pub view History(entries: List<Entry>, unit: Str) {
  <div class="card stack">
    <h2>"History"</h2>
    <ol class="history">
      for i, entry in entries.reversed() key i {
        said = if entry.move is :propose(terms) { Text(terms.note) } else { Text(entry.message) }
        <li>
          <p><strong>{entry.author}</strong>" {describe(entry.move, unit)}"</p>
          if not said.is_blank() { <blockquote class="message">{said}</blockquote> }
          <small class="muted"><RelativeTime at={entry.at} is_past={true}/></small>
        </li>
      }
    </ol>
  </div>
}

fn describe(move: Move, unit: Str) -> Text {
  match move {
    :propose(terms) => "offered {units(terms.quantity, unit)} to use by {words.month(terms.use_by)}, at {money(terms.collection_cost)} to collect"
    :withdraw => "withdrew the offer"
    :approve(quantity) => "approved {units(quantity, unit)}"
    :keep_whole => "kept to the whole offer"
    :accept => "accepted the whole offer"
    :ask(quantity) => "asked for {units(quantity, unit)}"
    :decline => "declined the offer"
    :receive => "recorded that it arrived"
    :undo_receipt => "recorded that it hasn't arrived after all"
    :cancel => "recorded that it fell through"
  }
}
