// What the agreed gifts save, for staff and their treasurer.
import icons { Icon }
import extra/data_table
import ../../src/savings { GiftLine }
import ./shell { WidePage }
import ./words { money, units }

view SavingsScreen() at "/savings" in WidePage {
  live lines = await Server.savings.report()
  live to_come = @lines.filter(it => not it.is_received).sum(it => it.saving)

  <title>"Savings"</title>
  <header>
    <hgroup><h1>"Savings"</h1><p>"What the agreed gifts save, at today's prices."</p></hgroup>
    <a class="button" href="/savings.csv" download>
      <Icon name={icons.download}/>"Download as CSV"
    </a>
  </header>
  <dl class="stats">
    <div><dt>"Purchases avoided"</dt><dd>{money(@lines.sum(it => it.purchases_avoided))}</dd></div>
    <div><dt>"Less storage"</dt><dd>{money(@lines.sum(it => it.storage))}</dd></div>
    <div><dt>"Less collection"</dt><dd>{money(@lines.sum(it => it.collection))}</dd></div>
    <div>
      <dt>"Real saving"</dt>
      <dd class="primary">{money(@lines.sum(it => it.saving))}</dd>
      <dd>"{money(@to_come)} of it is yet to arrive"</dd>
    </div>
  </dl>
  <GiftTable lines={@lines}/>
}

view GiftTable(lines: List<GiftLine>) {
  live columns = [
    data_table.column("donor", "Gift"),
    data_table.column("good", "Good", hidden: true),
    data_table.column("used", "Used in time"),
    data_table.column("unused", "Left over"),
    data_table.column("purchases_avoided", "Purchases avoided"),
    data_table.column("storage", "Storage"),
    data_table.column("collection", "Collection"),
    data_table.column("saving", "Real saving"),
  ]
  live table = data_table.table(lines, line => line.id, @columns, is_paged: false)

  <data_table.GroupedTable
    table={@table}
    label="Agreed gifts"
    group_by="good"
    empty="No gift has been agreed yet."
    style.max-height="70vh"
  >
    view cell(line, field) {
      match field {
        "donor" => <a class="row-link" href="/offers/{line.id}">{line.donor}</a>
        "used" => "{units(line.used, line.unit)}"
        "unused" => "{line.unused.with_commas()}"
        else => "{total([line], field)}"
      }
    }
    view subtotal(group, field) { {total(@table.rows_at(group.positions), field)} }
  </data_table.GroupedTable>
}

// Adds up a column of money. Any other column has no total.
fn total(lines: [GiftLine], field: Str) -> Text {
  match field {
    "purchases_avoided" => money(lines.sum(it => it.purchases_avoided))
    "storage" => money(lines.sum(it => it.storage))
    "collection" => money(lines.sum(it => it.collection))
    "saving" => money(lines.sum(it => it.saving))
    else => ""
  }
}
