// What the agreed gifts save, for staff and their treasurer.
import icons { Icon }
import extra/data_table { DataTable }
import ../../src/savings { GiftLine }
import ./shell { WidePage }
import ./words { money, units }

view SavingsScreen() at "/savings" in WidePage {
  live lines = await Server.savings.report()
  live columns = [
    data_table.column("good", "Good", filter: true, cell_class: "wrap"),
    data_table.column("donor", "Donor", filter: true, cell_class: "wrap"),
    data_table.column("used", "Used in time"),
    data_table.column("unused", "Left over"),
    data_table.column("purchases_avoided", "Purchases avoided"),
    data_table.column("storage", "Storage"),
    data_table.column("collection", "Collection"),
    data_table.column("saving", "Real saving"),
  ]
  live table = data_table.table(@lines, line => line.id, @columns, default_sort: "-saving")

  <title>"Savings"</title>
  <header>
    <hgroup>
      <h1>"Savings"</h1>
      <p>
        "What the gifts below save, at today's prices. A gift's storage includes keeping earlier gifts longer."
      </p>
    </hgroup>
    <a class="button" href="/savings.csv" download>
      <Icon name={icons.download}/>"Download all as CSV"
    </a>
  </header>
  <Totals lines={@table.matching_rows()}/>
  <DataTable table={@table} label="Agreed gifts" empty="No gift has been agreed yet.">
    view cell(line, field) { <GiftCell line={line} field={field}/> }
  </DataTable>
}

view Totals(lines: List<GiftLine>) {
  live to_come = lines.filter(it => not it.is_received).sum(it => it.saving)

  <dl class="stats">
    <div><dt>"Purchases avoided"</dt><dd>{money(lines.sum(it => it.purchases_avoided))}</dd></div>
    <div><dt>"Less storage"</dt><dd>{money(lines.sum(it => it.storage))}</dd></div>
    <div><dt>"Less collection"</dt><dd>{money(lines.sum(it => it.collection))}</dd></div>
    <div>
      <dt>"Real saving"</dt>
      <dd class="primary">{money(lines.sum(it => it.saving))}</dd>
      <dd>"{money(@to_come)} of it is yet to arrive"</dd>
    </div>
  </dl>
}

view GiftCell(line: GiftLine, field: Str) {
  match field {
    "good" => <a class="row-link" href="/offers/{line.id}">{line.good}</a>
    "donor" => "{line.donor}"
    "used" => "{units(line.used, line.unit)}"
    "unused" => "{line.unused.with_commas()}"
    "purchases_avoided" => "{money(line.purchases_avoided)}"
    "storage" => "{money(line.storage)}"
    "collection" => "{money(line.collection)}"
    else => <strong class.danger={line.saving < 0}>{money(line.saving)}</strong>
  }
}
