// Warns staff of what agreeing one offer would cost the others.
import ../../share/amounts { Quantity }
import ../../src/offers { Summary }
import ../../src/rivals { Rival }
import ./words { money, units }

pub view RivalsCard(summary: Summary, quantity: Quantity) {
  live found = Server.rivals.list(summary.id, quantity)

  if @found is some(found) and not found.is_empty() {
    <div class="card stack">
      <h2>"Other offers want these months"</h2>
      <ul class="list rivals">
        for rival in found {
          <li>
            <div>
              <a href="/offers/{rival.id}">
                "{rival.donor}, {units(rival.quantity, summary.unit)}"
              </a>
              <small>
                "Its saving would fall from {money(rival.saving_now)} to {money(rival.saving_after)}."
              </small>
              if warning(rival, summary, quantity) is some(text) {
                <small class="warning">{text}</small>
              }
            </div>
          </li>
        }
      </ul>
    </div>
  }
}

fn warning(rival: Rival, chosen: Summary, quantity: Quantity) -> Text? {
  taking: Text = if quantity == chosen.offered {
    "Accepting this offer"
  } else {
    "Agreeing to {units(quantity, chosen.unit)} of this offer"
  }

  match (rival.stage_now, rival.stage_after) {
    (:asked, :held) => "You've asked for it. {taking} would put that request on hold."
    (:asked, _) => "You've asked for it, so its donor could still approve."
    (:held, _) => "You've asked for it, but that request is already on hold."
    else => none
  }
}
