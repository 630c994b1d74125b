// The list of offers. Staff get all of them, and a donor gets their own.
import extra/data_table
import widgets/tabs
import ../../share/stage { Stage }
import ../../src/account
import ../../src/offers { Summary }
import ./disabled_donor { IfDonorDisabled }
import ./shell { WidePage }
import ./stage_badge { StageBadge }
import ./words { money, units }

table Pile   | label: Str    | when_empty: Str {
  to_decide  | "To decide"   | "There's nothing to decide."
  with_donor | "With donors" | "No donor owes you an answer."
  agreed     | "Agreed"      | "No gift has been agreed yet."
  ended      | "Ended"       | "No offer has been declined, withdrawn or left to lapse."
}

table pile_for(stage: Stage) -> Pile {
  :waiting or :held    => :to_decide
  :asked               => :with_donor
  :agreed or :received => :agreed
  else                 => :ended
}

view OffersScreen(edit pile: Pile = :to_decide) at "/offers" in WidePage {
  live viewer = await Server.account.viewer()
  live all = await Server.offers.list()

  <title>"Offers"</title>
  if @viewer?.is_staff == true {
    <hgroup>
      <h1>"Offers"</h1>
      <p>"Each open offer is valued as if it were the next to be agreed."</p>
    </hgroup>
    <tabs.Tabs
      id="piles"
      aria-label="Offers"
      items={Pile.all}
      selected={@pile}
      on.select={@pile = value}
    >
      view label(tab) {
        "{tab.label} ({@all.count(it => pile_for(it.stage) == tab)})"
      }
    </tabs.Tabs>
    <tabs.Panel id="piles" class="stack">
      <OfferTable
        key={@pile}
        rows={@all.filter(it => pile_for(it.stage) == @pile)}
        empty={@pile.when_empty}
        is_for_staff={true}
      />
    </tabs.Panel>
  } else {
    <header>
      <h1>"Your offers"</h1>
      <a class="button primary" href="/">"Make an offer"</a>
    </header>
    <OfferTable
      rows={@all.sorted_by(it => it.stage is not :asked)}
      empty="You haven't offered anything yet."
      is_for_staff={false}
    />
  }
}

view OfferTable(rows: List<Summary>, empty: Str, is_for_staff: Bool) {
  live columns = [
    data_table.column("good", "Offer", cell_class: "wrap", also_shows: ["donor"]),
    data_table.column("stage", "Status", cell_class: "card-top", searchable: false),
    data_table.column("quantity", "Quantity"),
    data_table.column("use_by", "Use by", searchable: false),
    data_table.column("used", "Used in time"),
    data_table.column("saving", "Real saving"),
  ]
  live table = data_table.table(
    rows,
    row => row.id,
    @columns,
    default_sort: if is_for_staff { "-saving" } else { "" },
  )

  if is_for_staff {
    <data_table.Search table={@table} label="Search goods and donors"/>
  }
  <data_table.Table table={@table} label="Offers" empty={empty}>
    view cell(row, field) { <OfferCell row={row} field={field}/> }
  </data_table.Table>
  if rows.size > 10 { <data_table.Footer table={@table}/> }
}

view OfferCell(row: Summary, field: Str) {
  match field {
    "good" => {
      <a class="row-link" href="/offers/{row.id}">{row.good}</a>
      if row.party is :staff {
        <small class="under">{row.donor}</small>
        <IfDonorDisabled summary={row}>
          <span class="badge danger donor-disabled">"Donor disabled"</span>
        </IfDonorDisabled>
      }
    }
    "stage" => <StageBadge stage={row.stage} party={row.party}/>
    "quantity" => <span>
      {units(row.quantity, row.unit)}
      if row.quantity != row.offered {
        <small class="under">" of {row.offered.with_commas()} offered"</small>
      }
    </span>
    "use_by" => "{words.month(row.use_by)}"
    "used" => "{row.used.map(it => it.with_commas()) else "—"}"
    else => <span>
      <strong class.danger={(row.saving else 0) < 0}>{row.saving.map(money) else "—"}</strong>
      if row.asked_saving is some(then) {
        <small class="under">" {money(then)} when asked"</small>
      }
    </span>
  }
}
