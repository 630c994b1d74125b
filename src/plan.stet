// What each of one good's agreed gifts saves. A plan is never saved. It's worked out from
// the good and its gifts whenever it's read, so it can't fall behind either of them.
//
// A shelf says when a gift's units are *used*, and a plan says which purchases the gift *spares*.
// Say that we need 100 a month, and Ann's 100 keep for a year. They spare April's purchase. Bo's
// 100 are agreed later but only keep until April, so his are used in April and hers in May. Yet she
// has still spared April's purchase, and he spares May's, so he pays for her month of storage.
import ../share/amounts { Cost, Money, Prices, Quantity, Units }
import ../share/months { Month }
import ../share/outlook { MonthNeed, Placing }
import ../share/valuation { Estimate, Room }
import ./good { Good }
import ./offer { Terms }
import ./shelf { Shelf }

// What a plan needs to know of an offer, which leaves out who made it.
pub data Gift {
  offer_id: Text,
  quantity: Quantity,
  first_month: Month,
  use_by: Month,
  collection_cost: Cost,
}

pub fn Gift.of(offer_id: Str, terms: Terms, quantity: Quantity, first_month: Month) -> Gift {
  Gift {
    offer_id,
    quantity,
    first_month,
    use_by: terms.use_by,
    collection_cost: terms.collection_cost,
  }
}

// A gift's credit is for the purchases that it spares, which stay the same when a later gift pushes
// back the months in which it's used.
pub data Credit { gift: Gift, estimate: Estimate }

pub fn Credit.spared_in(self, month: Month) -> Units {
  claim every i, units in @estimate.spared {
    if month == @gift.first_month + i { result == units }
  }

  @estimate.spared.get(month - @gift.first_month) else 0
}

// Whether this is just what its units used are due, after the `earlier` credits.
pub spec fn Credit.is_due(self, good: Good, earlier: [Credit]) -> Bool {
  @spares_what_is_left(good, earlier) and @is_worth_its_months(good.prices)
}

// Each month from its first gets the need that's left in it, for as long as those units last.
pub spec fn Credit.spares_what_is_left(self, good: Good, earlier: [Credit]) -> Bool {
  Estimate { spared, used, .. } = @estimate
  every i in 0..spared.size {
    left = used - spared[..i].sum()
    left > 0
      and Month.of(@gift.first_month + i) is some(month)
      and spared[i] == min(need_left(good, earlier, month), left)
  }
}

pub spec fn need_left(good: Good, credits: [Credit], month: Month) -> Int {
  good.need_in(month) - credits.sum(it => it.spared_in(month))
}

// Its saving counts those purchases and no others. The left-over units are stored to its date.
pub spec fn Credit.is_worth_its_months(self, prices: Prices) -> Bool {
  Estimate { spared, used, unused, purchases_avoided, storage, collection, saving } = @estimate
  months_in_date = max(0, @gift.use_by - @gift.first_month + 1)
  used == spared.sum()
    and unused == @gift.quantity - used
    and purchases_avoided.units == prices.unit_price.units * used
    and storage.units
      == prices.storage_cost.units * (valuation.unit_months(used, spared) + unused * months_in_date)
    and collection == @gift.collection_cost
    and saving.units == purchases_avoided.units - storage.units - collection.units
}

pub type Plan {
  pub readonly good: Good,
  pub readonly next_month: Month,  // the first in which a gift that's agreed now can be used
  pub readonly shelf: Shelf,
  pub readonly credits: List<Credit>,
  all_spared: Map<Month, Int>,  // what the credits spare in each month, all together
}
  // Two gifts never get credit for the same month's need.
  claim every month: Month {
    @credits.sum(it => it.spared_in(month)) <= @shelf.good.need_in(month)
  }
  claim every i, credit in @credits { credit.is_due(@shelf.good, @credits[..i]) }
  claim adds_up(@all_spared, @credits)
  // Each gift is credited with just the units that the shelf uses.
  claim @shelf.good == @good.as_of(@next_month) and @shelf.month >= @next_month
  claim @shelf.is_after(@shelf.good, @credits.map(it => it.gift), @next_month)
  claim @credits.size == @shelf.lots.size and every i, lot in @shelf.lots {
    @credits[i].gift == lot.gift and @credits[i].estimate.used == lot.used
  }

spec fn adds_up(all_spared: Map<Month, Int>, credits: [Credit]) -> Bool {
  every month: Month {
    (all_spared.get(month) else 0) == credits.sum(it => it.spared_in(month))
  }
}

// `gifts` are in the order that they were agreed.
pub fn Plan.new(good: Good, gifts: [Gift], next_month: Month) -> Plan {
  claim result.good == good and result.next_month == next_month
  claim result.credits.map(it => it.gift) == gifts

  shelf = Shelf(good.as_of(next_month), gifts, next_month)
  var credits = List<Credit>(), all_spared = Map<Month, Int>()
  for at, lot in shelf.lots {
    invariant adds_up(all_spared, credits)
    invariant every month: Month { need_left(shelf.good, credits, month) >= 0 }
    invariant every i, it in credits { it.is_due(shelf.good, credits[..i]) }
    invariant credits.size == at and every i, it in credits {
      it.gift == shelf.lots[i].gift and it.estimate.used == shelf.lots[i].used
    }

    credit = next_credit(shelf.good, all_spared, lot.gift, lot.used)
    add_spared(edit all_spared, credit)
    credits.push(credit)
  }

  Plan { good, next_month, shelf, credits, all_spared }
}

fn add_spared(edit all_spared: Map<Month, Int>, credit: Credit) {
  claim every month: Month {
    (all_spared.get(month) else 0) == ((old all_spared).get(month) else 0) + credit.spared_in(month)
  }

  for i, units in credit.estimate.spared {
    invariant every month: Month {
      added = if month < credit.gift.first_month + i { credit.spared_in(month) } else { 0 }
      (all_spared.get(month) else 0) == ((old all_spared).get(month) else 0) + added
    }

    all_spared.get_or_insert(credit.gift.first_month + i, 0) += units
  }
}

pub fn Plan.with_gift(self, gift: Gift) -> Plan {
  Plan(@good, @credits.map(it => it.gift) + [gift], @next_month)
}

fn next_credit(good: Good, all_spared: Map<Month, Int>, gift: Gift, used: Units) -> Credit {
  room = Room {
    purchases: first_purchases(good, all_spared, gift.first_month, used),
    months: max(0, gift.use_by - gift.first_month + 1),
  }

  Credit {
    gift,
    estimate: valuation.estimate(gift.quantity, room, good.prices, gift.collection_cost),
  }
}

// The months of the first `count` units that would be bought.
fn first_purchases(
  good: Good,
  all_spared: Map<Month, Int>,
  from: Month,
  count: Units,
) -> List<Units> {
  claim result.sum() == count
  claim every i, units in result {
    unplaced = count - result[..i].sum()
    unplaced > 0
      and Month.of(from + i) is some(month)
      and units == min(good.need_in(month) - (all_spared.get(month) else 0), unplaced)
  }

  var purchases = List<Units>(), left = count
  while left > 0 {
    invariant left == count - purchases.sum()

    units = min(left, left_to_buy(good, all_spared, from + purchases.size))
    purchases.push(units)
    left -= units
  }

  purchases
}

fn left_to_buy(good: Good, all_spared: Map<Month, Int>, month: Month) -> Units {
  good.need_in(month) - (all_spared.get(month) else 0)
}

// Gifts that are agreed now change no earlier gift's credit, and no month that has begun.
pub proof fn later_gifts_take_nothing(was: Plan, now: Plan) {
  require was.good == now.good and was.next_month == now.next_month
  require was.credits.size <= now.credits.size and every i, credit in now.credits {
    if i < was.credits.size {
      credit.gift == was.credits[i].gift
    } else {
      credit.gift.first_month == now.next_month
    }
  }

  spec count = was.credits.size
  claim now.credits[..count] == was.credits
  claim shelf.only_adds_from(now.next_month, was.shelf.uses, now.shelf.uses)
  claim if now.credits.size == count + 1 {
    if was.credit_for(now.credits[count].gift) returns valued { now.credits[count] == valued }
  }

  spec gifts = now.credits.map(it => it.gift)
  shelf.later_gifts_take_nothing(was.shelf, now.shelf, now.shelf.good, gifts, count, now.next_month)
  same_units_get_the_same_credit(was, now, count)
  if now.credits.size == count + 1 {
    spec added = now.credits[count]
    if was.credit_for(added.gift) returns valued {
      one_credit_is_due(added, valued, was.shelf.good, was.credits)
    }
  }
}

proof fn same_units_get_the_same_credit(a: Plan, b: Plan, count: Size) {
  require a.shelf.good == b.shelf.good and count <= a.credits.size and count <= b.credits.size
  require every i in 0..count { a.shelf.lots[i] == b.shelf.lots[i] }

  claim a.credits[..count] == b.credits[..count]

  if count > 0 {
    same_units_get_the_same_credit(a, b, count - 1)
    spec earlier = a.credits[..count - 1]
    one_credit_is_due(a.credits[count - 1], b.credits[count - 1], a.shelf.good, earlier)
  }
}

proof fn one_credit_is_due(a: Credit, b: Credit, good: Good, earlier: [Credit]) {
  require a.gift == b.gift and a.estimate.used == b.estimate.used
  require a.is_due(good, earlier) and b.is_due(good, earlier)

  claim a == b

  spec size = min(a.estimate.spared.size, b.estimate.spared.size)
  prove a.estimate.spared[..size] == b.estimate.spared[..size]
  prove a.estimate.spared.size == b.estimate.spared.size
}

pub fn Plan.credit_of(self, offer_id: Str) -> Credit? {
  @credits.first_where(it => it.gift.offer_id == offer_id)
}

// Returns the credit that a gift would get if it were agreed next.
pub fn Plan.credit_for(self, gift: Gift) -> Credit {
  claim result.gift == gift and result.is_due(@shelf.good, @credits)
  claim result.estimate.used == min(gift.quantity, @shelf.room_for(gift.first_month, gift.use_by))
  claim every month: Month {
    result.spared_in(month) <= need_left(@shelf.good, @credits, month)
  }

  used = min(gift.quantity, @shelf.room_for(gift.first_month, gift.use_by))
  next_credit(@shelf.good, @all_spared, gift, used)
}

// What this much of an offer would save if it were agreed next.
pub fn Plan.saving_for(self, terms: Terms, quantity: Quantity) -> Money {
  claim every id: Text {
    result == @credit_for(Gift.of(id, terms, quantity, @next_month)).estimate.saving
  }

  @credit_for(Gift.of("", terms, quantity, @next_month)).estimate.saving
}

// The shelf once its last stock has gone, which gives every gift's months.
pub fn Plan.schedule(self) -> Shelf {
  // Each unit that a gift is credited with is used once, and no other is.
  claim result.lots.size == @credits.size and every i, credit in @credits {
    result.lots[i].gift == credit.gift
      and result.lots[i].used == credit.estimate.used
      and shelf.used_from(result.uses, i) == credit.estimate.used
  }

  claim shelf.only_adds_from(@next_month, @shelf.uses, result.uses)
  claim every month: Month {
    result.good.need_in(month) == @good.need_in(min(month, @next_month))
  }

  @shelf.run_out()
}

// The months that an agreed gift has now.
pub fn Plan.placing_of(self, offer_id: Str) -> Placing? {
  lot = try @credits.find_where(it => it.gift.offer_id == offer_id)
  Gift { first_month, use_by, .. } = @credits[lot].gift
  shelf = @schedule()
  uses = List.filled_by(max(0, use_by - first_month + 1), i => shelf.units_of(lot, first_month + i))
  var others = @outlook(first_month, max(months.horizon, uses.size))
  for i, units in uses { others[i].uncovered += units }
  Placing { uses, others }
}

pub fn Plan.outlook(self, from: Month, month_count: Size) -> List<MonthNeed> {
  claim result.size == month_count
  claim every i, it in result {
    it.month == from + i
      and it.need == @shelf.good.need_in(it.month)
      and it.uncovered == need_left(@shelf.good, @credits, it.month)
  }

  List.filled_by(month_count, i => MonthNeed {
    month: from + i,
    need: @shelf.good.need_in(from + i),
    uncovered: left_to_buy(@shelf.good, @all_spared, from + i),
    due_by: @shelf.due(@next_month, from + i),
    most_usable: @shelf.room_for(@next_month, from + i),
  })
}

// This has every month that a new gift could affect. That's the usual horizon, unless a gift was
// agreed while the clock ran ahead.
pub fn Plan.whole_outlook(self) -> List<MonthNeed> {
  last = @credits.map(it => Int(it.gift.use_by)).max() else 0
  @outlook(@next_month, max(months.horizon, last - @next_month + 1))
}
