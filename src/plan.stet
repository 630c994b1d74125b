// What each of one good's agreed gifts saves. A plan is never saved. It's worked out from
// the good and its gifts whenever it's read, so it can't fall behind either of them.
import ../share/amounts { Cost, Money, Prices, Quantity, Units }
import ../share/months { Month }
import ../share/outlook { MonthNeed, Placing }
import ../share/valuation { Estimate, Room }
import ./good { Good }
import ./offer { Terms }
import ./shelf { Shelf }

// What a plan needs to know of an offer, which leaves out who made it.
pub data Gift {
  offer_id: Text,
  quantity: Quantity,
  first_month: Month,
  use_by: Month,
  collection_cost: Cost,
}

pub fn Gift.of(offer_id: Str, terms: Terms, quantity: Quantity, first_month: Month) -> Gift {
  Gift {
    offer_id,
    quantity,
    first_month,
    use_by: terms.use_by,
    collection_cost: terms.collection_cost,
  }
}

// The shelf says how many of a gift are used, and when. Its credit is for the purchases that those
// spare, which stay the same when a later gift pushes it back.
pub data Credit { gift: Gift, estimate: Estimate }

pub fn Credit.spared_in(self, month: Month) -> Units {
  claim every i, units in @estimate.spared {
    if month == @gift.first_month + i { result == units }
  }

  @estimate.spared.get(month - @gift.first_month) else 0
}

// Whether this is just what its units used are due, after the `earlier` credits.
pub spec fn Credit.is_due(self, good: Good, earlier: [Credit]) -> Bool {
  @spares_what_is_left(good, earlier) and @is_worth_its_months(good.prices)
}

// Each month from its first gets the need that's left in it, for as long as those units last.
pub spec fn Credit.spares_what_is_left(self, good: Good, earlier: [Credit]) -> Bool {
  Estimate { spared, used, .. } = @estimate
  every i in 0..spared.size {
    spared[..i].sum() < used
      and spared[i]
        == min(need_left(good, earlier, @gift.first_month + i), used - spared[..i].sum())
  }
}

pub spec fn need_left(good: Good, credits: [Credit], month: Month) -> Int {
  good.need_in(month) - credits.sum(it => it.spared_in(month))
}

// Its saving counts those purchases and no others. The left-over units are stored to its date.
pub spec fn Credit.is_worth_its_months(self, prices: Prices) -> Bool {
  Estimate { spared, used, unused, purchases_avoided, storage, collection, saving } = @estimate
  months_in_date = max(0, @gift.use_by - @gift.first_month + 1)
  used == spared.sum()
    and unused == @gift.quantity - used
    and purchases_avoided.units == prices.unit_price.units * used
    and storage.units
      == prices.storage_cost.units * (valuation.unit_months(used, spared) + unused * months_in_date)
    and collection == @gift.collection_cost
    and saving.units == purchases_avoided.units - storage.units - collection.units
}

pub type Plan {
  pub readonly good: Good,
  pub readonly next_month: Month,  // the first in which a gift that's agreed now can be used
  pub readonly shelf: Shelf,
  pub readonly credits: List<Credit>,
  covered: Map<Month, Int>,  // what the credits spare in each month, all together
}
  // Two gifts never get credit for the same month's need.
  claim every month: Month {
    @credits.sum(it => it.spared_in(month)) <= @shelf.good.need_in(month)
  }
  claim every i, credit in @credits { credit.is_due(@shelf.good, @credits[..i]) }

// `gifts` are in the order that they were agreed.
pub fn Plan.new(good: Good, gifts: [Gift], next_month: Month) -> Plan {
  claim result.good == good and result.next_month == next_month
  claim result.credits.map(it => it.gift) == gifts

  shelf = Shelf(good.as_of(next_month), gifts, next_month)
  var credits = List<Credit>(), covered = Map<Month, Int>()
  for lot in shelf.lots {
    credit = next_credit(shelf.good, covered, lot.gift, lot.used)
    for i, units in credit.estimate.spared {
      covered.get_or_insert(lot.gift.first_month + i, 0) += units
    }

    credits.push(credit)
  }

  Plan { good, next_month, shelf, credits, covered }
}

pub fn Plan.with_gift(self, gift: Gift) -> Plan {
  Plan(@good, @credits.map(it => it.gift) + [gift], @next_month)
}

fn next_credit(good: Good, covered: Map<Month, Int>, gift: Gift, used: Units) -> Credit {
  var purchases = List<Units>(), left = used
  while left > 0 {
    units = min(left, uncovered(good, covered, gift.first_month + purchases.size))
    purchases.push(units)
    left -= units
  }

  room = Room { purchases, months: max(0, gift.use_by - gift.first_month + 1) }
  Credit {
    gift,
    estimate: valuation.estimate(gift.quantity, room, good.prices, gift.collection_cost),
  }
}

fn uncovered(good: Good, covered: Map<Month, Int>, month: Month) -> Units {
  good.need_in(month) - (covered.get(month) else 0)
}

// A gift's credit depends only on the good and the gifts before it, whatever comes after.
pub proof fn later_gifts_take_nothing(a: Plan, b: Plan, count: Size) {
  require a.good == b.good and count <= a.credits.size and count <= b.credits.size
  require every i in 0..count { a.credits[i].gift == b.credits[i].gift }

  claim a.credits[..count] == b.credits[..count]

  if count > 0 {
    later_gifts_take_nothing(a, b, count - 1)
    one_credit_is_due(a.credits[count - 1], b.credits[count - 1], a.good, a.credits[..count - 1])
  }
}

pub proof fn one_credit_is_due(a: Credit, b: Credit, good: Good, earlier: [Credit]) {
  require a.gift == b.gift and a.estimate.used == b.estimate.used
  require a.is_due(good, earlier) and b.is_due(good, earlier)

  claim a == b

  prove every n in 0..=a.estimate.spared.size { a.estimate.spared[..n] == b.estimate.spared[..n] }
}

pub fn Plan.credit_of(self, offer_id: Str) -> Credit? {
  @credits.first_where(it => it.gift.offer_id == offer_id)
}

// Returns the credit that a gift would get if it were agreed next.
pub fn Plan.credit_for(self, gift: Gift) -> Credit {
  claim result.gift == gift and result.is_due(@shelf.good, @credits)

  used = min(gift.quantity, @shelf.room_for(gift.first_month, gift.use_by))
  next_credit(@shelf.good, @covered, gift, used)
}

// What this much of an offer would save if it were agreed next.
pub fn Plan.saving_for(self, terms: Terms, quantity: Quantity) -> Money {
  claim every id: Text {
    result == @credit_for(Gift.of(id, terms, quantity, @next_month)).estimate.saving
  }

  @credit_for(Gift.of("", terms, quantity, @next_month)).estimate.saving
}

// The months that an agreed gift has now.
pub fn Plan.placing_of(self, offer_id: Str) -> Placing? {
  lot = try @credits.find_where(it => it.gift.offer_id == offer_id)
  Gift { first_month, use_by, .. } = @credits[lot].gift
  shelf = @shelf.run_out()
  uses = List.filled_by(max(0, use_by - first_month + 1), i => shelf.units_of(lot, first_month + i))
  var others = @outlook(first_month, max(months.horizon, uses.size))
  for i, units in uses { others[i].uncovered += units }
  Placing { uses, others }
}

pub fn Plan.outlook(self, from: Month, month_count: Size) -> List<MonthNeed> {
  claim result.size == month_count
  claim every i, it in result {
    it.month == from + i
      and it.need == @shelf.good.need_in(it.month)
      and it.uncovered == need_left(@shelf.good, @credits, it.month)
  }

  List.filled_by(month_count, i => MonthNeed {
    month: from + i,
    need: @shelf.good.need_in(from + i),
    uncovered: uncovered(@shelf.good, @covered, from + i),
    due_by: @shelf.due(@next_month, from + i),
    most_usable: @shelf.room_for(@next_month, from + i),
  })
}

// This has every month that a new gift could affect. That's the usual horizon, unless a gift was
// agreed while the clock ran ahead.
pub fn Plan.whole_outlook(self) -> List<MonthNeed> {
  last = @credits.map(it => Int(it.gift.use_by)).max() else 0
  @outlook(@next_month, max(months.horizon, last - @next_month + 1))
}
