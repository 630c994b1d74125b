// What a gift would save, with the working that leads there.
import ../../share/amounts { Money, Prices }
import ../../share/outlook { Placing }
import ../../share/valuation { Estimate }
import ./need_chart { GiftChart }
import ./words { money, units }

pub view EstimateCard(
  title: Str,
  estimate: Estimate,
  placing: Placing,
  prices: Prices,
  unit: Str,
  is_agreed: Bool = false,
) {
  <div class="card stack estimate">
    <h2>{title}</h2>
    <dl class="headline">
      <div>
        <dt>"Real saving"</dt>
        <dd class={if estimate.saving > 0 { "gain" } else { "danger" }}>
          {money(estimate.saving)}
        </dd>
      </div>
      <div><dt>"Used in time"</dt><dd>{estimate.used.with_commas()}</dd></div>
      <div>
        <dt>"Left over"</dt>
        <dd class.warning={estimate.unused > 0}>{estimate.unused.with_commas()}</dd>
      </div>
    </dl>
    <GiftChart outlook={placing.others} uses={placing.uses} has_left_over={estimate.unused > 0}/>
    <dl class="working">
      <Line
        label="Purchases avoided"
        detail="{units(estimate.used, unit)} at {money(prices.unit_price)}"
        amount={estimate.purchases_avoided}
      />
      if estimate.unused > 0 {
        <Line label="Not used by their date" detail={units(estimate.unused, unit)} amount={0}/>
      }
      if is_agreed {
        // Later gifts move its months, so what it adds no longer divides into its own and others'.
        <Line
          label="Storage"
          detail="What it adds, counting only the gifts agreed before it"
          amount={-estimate.storage}
        />
      } else {
        quantity = estimate.used + estimate.unused
        own = prices.storage_cost * valuation.months_on_shelf(quantity, placing.uses)
        <Line
          label="Storage"
          detail="{money(prices.storage_cost)} for each one that's left at a month's end"
          amount={-own}
        />
        if estimate.storage != own {
          <Line label="Keeping other gifts longer" amount={own - estimate.storage}/>
        }
      }
      <Line label="Collection" amount={-estimate.collection}/>
      <Line label="Real saving" amount={estimate.saving}/>
    </dl>
  </div>
}

view Line(label: Str, detail: Str = "", amount: Money) {
  <div><dt>{label} <small class="muted">{detail}</small></dt><dd>{money(amount)}</dd></div>
}
