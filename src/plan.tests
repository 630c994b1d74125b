import ../share/outlook
import ./testing/histories { Few, History, Several, Steps, history_of, last_month }
import ./testing/model { model_of, model_storage, units_by_month }
import ./testing/samples { gift_of, saved_rice }

fn savings(plan: Plan) -> List<Text> { plan.credits.map(it => "{it.estimate.saving}") }

test "a gift that pushes another back pays for that, and the other saves what it did" {
  plan = Plan(saved_rice(), [gift_of(600, 1, 18), gift_of(250, 1, 3)], 1)
  expect savings(plan) == ["2025.00", "575.00"]
  expect plan.outlook(8, 3).map(it => Int(it.uncovered)) == [0, 50, 100]
}

// ## Against the plain model

test "each gift pays for the storage that it adds, so the savings add up to what's really saved" (
  monthly_use: Few,
  steps: Steps,
) {
  History { good, needs, gifts, next_month } = history_of(monthly_use, steps)
  (plan, stocks) = (Plan(good, gifts, next_month), model_of(needs, gifts))
  for i, stock in stocks {
    added = model_storage(needs, stocks[..i + 1]) - model_storage(needs, stocks[..i])
    expect plan.credits[i].estimate.unused == stock.left
    expect plan.credits[i].estimate.saving.units == 400 * stock.used_in.size - 25 * added
    expect plan.placing_of("{i}")?.uses == units_by_month(stock)
  }

  expect plan.credits.sum(it => it.estimate.saving.units)
    == stocks.sum(it => 400 * it.used_in.size - 25 * it.months_kept())
  for month in plan.outlook(0, last_month) {
    covered = stocks.sum(stock => stock.used_in.count(it => it == month.month))
    expect month.uncovered == needs[month.month] - covered
  }
}

test "the public outlook gives a new gift's value and months, and agreeing it takes nothing" (
  monthly_use: Few,
  steps: Steps,
  quantity: Several,
  months_kept: Few,
) {
  History { good, gifts, next_month, .. } = history_of(monthly_use, steps)
  gift = gift_of(quantity, next_month, next_month + months_kept - 1)
  before = Plan(good, gifts, next_month)
  after = before.with_gift(gift)
  expect after.credits == before.credits + [before.credit_for(gift)]
  begun = [before, after].map(it => it.schedule().uses.filter(use => use.month < next_month))
  expect begun[0] == begun[1]

  public = before.whole_outlook()
  shown = valuation.estimate(quantity, outlook.room_until(public, gift.use_by), good.prices, 0)
  agreed = after.credits[gifts.size].estimate
  expect Estimate { ..shown, spared: [] } == Estimate { ..agreed, spared: [] }

  drawn = outlook.placing(public, gift.use_by, shown)
  placed = after.placing_of("") else panic("it's agreed")
  expect drawn.uses == placed.uses
  for i, month in placed.others { expect drawn.others[i].uncovered == month.uncovered }
}

test "a new monthly use never changes a month that has begun" (
  monthly_use: Few,
  steps: Steps,
  new_use: Few,
) {
  History { good, gifts, next_month, .. } = history_of(monthly_use, steps)
  var changed = copy good
  changed.set_monthly_use(new_use, from: next_month)
  begun = [good, changed].map(it => {
    Plan(it, gifts, next_month).schedule().uses.filter(use => use.month < next_month)
  })

  expect begun[0] == begun[1]
}

test "a monthly use that was saved while the clock ran ahead can't cost a gift its units" {
  var good = saved_rice()
  good.set_monthly_use(1, from: 3)
  before = Plan(good, [gift_of(200, 1, 4)], 1)
  expect savings(before.with_gift(gift_of(200, 1, 2))) == savings(before) + ["675.00"]
}

test "a gift whose date was given while the clock ran ahead has all of its months" {
  plan = Plan(saved_rice(), [gift_of(9000, 1, 72)], 1)
  expect plan.placing_of("")?.uses.size == 72 and plan.whole_outlook().size == 72
}
