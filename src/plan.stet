// How one good's need is shared among its agreed gifts. A plan is never saved. It's worked out from
// the good and its gifts whenever it's read, so it can't fall behind either of them.
import ../share/amounts { Cost, Money, Prices, Quantity, Units }
import ../share/months { Month }
import ../share/valuation { Estimate }
import ./good { Good }
import ./offer { Terms }
import ./shelf { Shelf }

// What a plan needs to know of an offer, which leaves out who made it.
pub data Gift {
  offer_id: Text,
  quantity: Quantity,
  first_month: Month,
  use_by: Month,
  collection_cost: Cost,
}

pub fn Gift.of(offer_id: Str, terms: Terms, quantity: Quantity, first_month: Month) -> Gift {
  Gift {
    offer_id,
    quantity,
    first_month,
    use_by: terms.use_by,
    collection_cost: terms.collection_cost,
  }
}

pub data Credit { gift: Gift, estimate: Estimate }

pub fn Credit.units_in(self, month: Month) -> Units {
  claim every i, units in @estimate.uses {
    if month == @gift.first_month + i { result == units }
  }

  @estimate.uses.get(month - @gift.first_month) else 0
}

// Whether this is just what its gift is due, after the `earlier` credits.
pub spec fn Credit.is_due(self, good: Good, earlier: [Credit]) -> Bool {
  @takes_what_is_free(good, earlier) and @is_worth_its_months(good.prices)
}

// Each month up to its date gets the need that's left in it, for as long as the gift lasts.
pub spec fn Credit.takes_what_is_free(self, good: Good, earlier: [Credit]) -> Bool {
  uses = @estimate.uses
  uses.size == max(0, @gift.use_by - @gift.first_month + 1) and every i in 0..uses.size {
    uses[i]
      == min(need_left(good, earlier, @gift.first_month + i), @gift.quantity - uses[..i].sum())
  }
}

pub spec fn need_left(good: Good, credits: [Credit], month: Month) -> Int {
  good.need_in(month) - credits.sum(it => it.units_in(month))
}

// Its saving counts the units that are in its months, and no others.
pub spec fn Credit.is_worth_its_months(self, prices: Prices) -> Bool {
  Estimate { uses, used, unused, purchases_avoided, storage, collection, saving } = @estimate
  used == uses.sum()
    and unused == @gift.quantity - used
    and purchases_avoided.units == prices.unit_price.units * used
    and storage.units == prices.storage_cost.units * valuation.unit_months(@gift.quantity, uses)
    and collection == @gift.collection_cost
    and saving.units == purchases_avoided.units - storage.units - collection.units
}

pub type Plan {
  pub readonly good: Good,
  pub readonly next_month: Month,  // the first in which a gift that's agreed now can be used
  pub readonly shelf: Shelf,
  pub readonly credits: List<Credit>,
}
  // Two gifts never get credit for the same month's need.
  claim every month: Month {
    @credits.sum(it => it.units_in(month)) <= @shelf.good.need_in(month)
  }
  claim every i, credit in @credits { credit.is_due(@shelf.good, @credits[..i]) }

// `gifts` are in the order that they were agreed.
pub fn Plan.new(good: Good, gifts: [Gift], next_month: Month) -> Plan {
  claim result.good == good and result.next_month == next_month
  claim result.credits.map(it => it.gift) == gifts

  shelf = Shelf(good.as_of(next_month), gifts, next_month)
  var plan = Plan { good, next_month, shelf, credits: [] }
  for gift in gifts { plan.add(gift) }
  plan
}

pub fn Plan.add(edit self, gift: Gift) {
  // A gift takes nothing from those that were agreed before it.
  claim every i, earlier in old @credits { @credits[i] == earlier }
  claim @credits.size == old @credits.size + 1 and @credits.last()?.gift == gift
  claim @good == old @good

  @credits.push(@credit_for(gift))
}

// A gift's credit depends only on the good and the gifts before it, whatever comes after.
pub proof fn later_gifts_take_nothing(a: Plan, b: Plan, count: Size) {
  require a.good == b.good and count <= a.credits.size and count <= b.credits.size
  require every i in 0..count { a.credits[i].gift == b.credits[i].gift }

  claim a.credits[..count] == b.credits[..count]

  if count > 0 {
    later_gifts_take_nothing(a, b, count - 1)
    one_credit_is_due(a.credits[count - 1], b.credits[count - 1], a.good, a.credits[..count - 1])
  }
}

pub proof fn one_credit_is_due(a: Credit, b: Credit, good: Good, earlier: [Credit]) {
  require a.gift == b.gift and a.is_due(good, earlier) and b.is_due(good, earlier)

  claim a == b

  prove every n in 0..=a.estimate.uses.size { a.estimate.uses[..n] == b.estimate.uses[..n] }
}

pub fn Plan.covered(self, month: Month) -> Units { @credits.sum(it => it.units_in(month)) }
pub fn Plan.uncovered(self, month: Month) -> Units { @shelf.good.need_in(month) - @covered(month) }

pub fn Plan.credit_of(self, offer_id: Str) -> Credit? {
  @credits.first_where(it => it.gift.offer_id == offer_id)
}

// Returns the credit that a gift would get if it were agreed next.
pub fn Plan.credit_for(self, gift: Gift) -> Credit {
  claim every month: Month { result.units_in(month) <= @uncovered(month) }
  claim every month: Month {
    if month < gift.first_month or month > gift.use_by { result.units_in(month) == 0 }
  }

  claim result.gift == gift and result.is_due(@shelf.good, @credits)

  // The units that its saving counts are the ones that other gifts are kept out of.
  claim result.estimate.used
    == range_list(gift.first_month, gift.use_by + 1).sum(month => result.units_in(month))

  // None of a gift is written off while the charity would still buy the good in one of its months.
  claim if result.estimate.unused != 0 {
    every month in gift.first_month..=gift.use_by { result.units_in(month) == @uncovered(month) }
  }

  room = @room_for(gift)
  Credit {
    gift,
    estimate: valuation.estimate(gift.quantity, room, @good.prices, gift.collection_cost),
  }
}

// What this much of an offer would save if it were agreed next.
pub fn Plan.saving_for(self, terms: Terms, quantity: Quantity) -> Money {
  claim every id: Text {
    result == @credit_for(Gift.of(id, terms, quantity, @next_month)).estimate.saving
  }

  @credit_for(Gift.of("", terms, quantity, @next_month)).estimate.saving
}

fn Plan.room_for(self, gift: Gift) -> List<Units> {
  claim result.size == max(0, gift.use_by - gift.first_month + 1)
  claim every i in 0..result.size { result[i] == @uncovered(gift.first_month + i) }

  List.filled_by(max(0, gift.use_by - gift.first_month + 1), i => @uncovered(gift.first_month + i))
}

pub data MonthNeed { key month: Month, need: Quantity, uncovered: Units }

pub fn Plan.outlook(self, from: Month, month_count: Size) -> List<MonthNeed> {
  claim result.size == month_count
  claim every i, it in result {
    it.month == from + i
      and it.need == @shelf.good.need_in(it.month)
      and it.uncovered == need_left(@shelf.good, @credits, it.month)
  }

  List.filled_by(month_count, i => MonthNeed {
    month: from + i,
    need: @shelf.good.need_in(from + i),
    uncovered: @uncovered(from + i),
  })
}
