// What the offer on a donor's form would save, and whether a smaller amount would save more.
import editing { Draft }
import ../../share/amounts { Prices }
import ../../share/outlook { MonthNeed, placing, room_until }
import ../../share/valuation
import ../../src/offer { Terms }
import ./estimate_card { EstimateCard }
import ./need_chart { CoverageStrip }
import ./words { money, units }

pub view Preview(edit terms: Draft<Terms>, outlook: List<MonthNeed>, prices: Prices, unit: Str) {
  <div class="stack">
    if @terms.quantity.value() is some(quantity)
        and @terms.use_by.value() is some(use_by)
        and @terms.collection_cost.value() is some(collection) {
      room = room_until(outlook, use_by)
      estimate = valuation.estimate(quantity, room, prices, collection)
      advice = valuation.advise(quantity, room, prices, collection)
      match advice {
        :take_all => {}
        :take_fewer(best, saving)
          | :fewer_will_do(best, saving) => <div class="alert warning advice">
            how_much = if advice is :take_fewer(_, _) { "more" } else { "just as much" }
            <p>"{units(best, unit)} would save us {how_much}: {money(saving)}."</p>
            <button class="small" on.click={@terms.quantity.set(best)}>
              "Offer {best.with_commas()} instead"
            </button>
          </div>
        :take_none => <p class="alert warning advice">
          "On these terms, neither this nor a smaller amount would save us money."
        </p>
      }
      <EstimateCard
        title="What it would save us"
        estimate={estimate}
        placing={placing(outlook, use_by, estimate)}
        prices={prices}
        unit={unit}
      />
    } else {
      <div class="card stack">
        <h2>
          "We still need {units(outlook[..12].sum(it => it.uncovered), unit)} in the next 12 months"
        </h2>
        <CoverageStrip outlook={outlook[..12].list()}/>
        <p class="muted">
          "Give a quantity, a date and a collection cost, and we'll show how much of it we could use, and what that would save us."
        </p>
      </div>
    }
  </div>
}
