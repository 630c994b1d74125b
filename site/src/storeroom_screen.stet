// What the storeroom has to open, buy and throw out, for one good at a time.
import icons { Icon }
import extra/data_table
import ../../src/storeroom { GoodPlan, PlannedMonth, Portion }
import ./shell { WidePage }
import ./words { units }

view StoreroomScreen(edit good: Text = "") at "/storeroom" in WidePage {
  live plans = await Server.storeroom.plans()
  live chosen = @plans.first_where(it => it.id == @good) else @plans.first()

  <title>"Storeroom"</title>
  <header>
    <hgroup>
      <h1>"Storeroom"</h1>
      <p>
        "Open each month's gifts in the order given. Anything to throw out goes at the month's end."
      </p>
    </hgroup>
    <a class="button" href="/storeroom.csv" download>
      <Icon name={icons.download}/>"Download all as CSV"
    </a>
  </header>
  if @chosen is some(plan) {
    <label class="good-picker">
      "Good"
      <select aria-label="Good" value={plan.id} on.change={@good = value}>
        for choice in @plans {
          <option value={choice.id}>
            "{choice.name}{if choice.is_open { "" } else { " (closed)" }}"
          </option>
        }
      </select>
    </label>
    <PlanTable key={plan.id} plan={plan}/>
  } else {
    <div class="empty"><Icon name={icons.package_open}/><p>"Nothing is listed yet."</p></div>
  }
}

view PlanTable(plan: GoodPlan) {
  // The months are read in order, so nothing sorts them.
  live columns = [
    data_table.column("month", "Month", sortable: false, has_data: false),
    data_table.column("need", "Need", sortable: false),
    data_table.column("uses", "Use", sortable: false, cell_class: "wrap", has_data: false),
    data_table.column("to_buy", "Buy", sortable: false),
    data_table.column(
      "thrown_out",
      "Throw out",
      sortable: false,
      cell_class: "wrap",
      has_data: false,
    ),
  ]
  live table = data_table.table(plan.months, it => "{it.month}", @columns)

  <data_table.Table table={@table} label="Plan for {plan.name}" class="plan">
    view cell(planned, field) {
      <PlanCell planned={planned} field={field} unit={plan.unit}/>
    }
  </data_table.Table>
  if @table.page_count > 1 { <data_table.Footer table={@table}/> }
}

view PlanCell(planned: PlannedMonth, field: Str, unit: Str) {
  match field {
    "month" => <strong>{words.month(planned.month)}</strong>
    "need" => "{units(planned.need, unit)}"
    "uses" => <Portions portions={planned.uses}/>
    "to_buy" => "{planned.to_buy.with_commas()}"
    else => <Portions portions={planned.thrown_out}/>
  }
}

view Portions(portions: List<Portion>) {
  if portions.is_empty() {
    "—"
  } else {
    <ol class="portions">
      for portion in portions key portion.source.offer_id {
        source = portion.source
        <li>
          <a href="/offers/{source.offer_id}">
            "{portion.units.with_commas()} from {source.donor}"
          </a>
          <small class="muted">" Use by {words.month(source.use_by)} "</small>
          if not source.is_received { <span class="badge warning">"Not yet received"</span> }
        </li>
      }
    </ol>
  }
}
