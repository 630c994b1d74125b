// Which of a good's gifts are used in which months. A shelf lives through the months in turn, and
// only ever plans the stock that's left, so a month that it has passed is settled. The
// purchases that a gift spares can be in other months, as plan.stet explains.
import ../share/amounts { Quantity, Units }
import ../share/months { Month }
import ../share/valuation
import ./good { Good }
import ./plan { Gift }

// `used` is how many of a gift are used by its date, and `to_use` is how many of those are still on
// the shelf. The gift's other units are left over.
pub data Lot { gift: Gift, used: Units, to_use: Units }

// `lot` is the gift's place in the order of agreement.
pub data Use { month: Month, lot: Size, units: Quantity }

pub type Shelf {
  pub readonly good: Good,
  pub readonly month: Month,     // the first that isn't settled
  pub readonly lots: List<Lot>,  // in the order that they were agreed
  pub readonly uses: List<Use>,  // in the months that are settled
}
  // No month gets more than it needs.
  claim every month: Month { used_in(@uses, month) <= @good.need_in(month) }
  // A gift is only used from its first month to its date.
  claim every it in @uses {
    it.month < @month
      and it.lot < @lots.size
      and @lots[it.lot].gift.first_month <= it.month <= @lots[it.lot].gift.use_by
  }
  // Each unit that counts as used has been used once, or else is on the shelf and will be in time.
  claim every i, lot in @lots {
    used_from(@uses, i) + lot.to_use == lot.used <= lot.gift.quantity
  }
  claim every lot in @lots { lot.gift.first_month <= @month }
  claim all_fit(@lots, @month, @good.need_in(@month))
  // Nothing is bought while a gift is on the shelf and in date, even one with units left over.
  claim every lot in @lots {
    lot.used - lot.to_use == lot.gift.quantity or every month: Month {
      if lot.gift.first_month <= month <= lot.gift.use_by and month < @month {
        used_in(@uses, month) == @good.need_in(month)
      }
    }
  }
  claim wastes_nothing(@lots, @month, @good.need_in(@month))

pub spec fn used_in(uses: [Use], month: Int) -> Int {
  uses.sum(it => if it.month == month { it.units } else { 0 })
}

pub spec fn used_from(uses: [Use], lot: Int) -> Int {
  uses.sum(it => if it.lot == lot { it.units } else { 0 })
}

spec fn due_by(lots: [Lot], date: Int) -> Int {
  lots.sum(it => if it.gift.use_by <= date { it.to_use } else { 0 })
}

// The need from `month` to a date that's still to spare, once what's due by then has been used.
spec fn spare_by(lots: [Lot], month: Int, need: Int, date: Int) -> Int {
  need * max(0, date - month + 1) - due_by(lots, date)
}

spec fn all_fit(lots: [Lot], month: Int, need: Int) -> Bool {
  every date: Month { spare_by(lots, month, need, date) >= 0 }
}

// If a gift has units left over, there are enough to use in every month to its date.
spec fn wastes_nothing(lots: [Lot], month: Int, need: Int) -> Bool {
  every lot in lots {
    lot.used == lot.gift.quantity
      or lots.sum(it => it.to_use) >= need * max(0, lot.gift.use_by - month + 1)
  }
}

// Returns the shelf as it stands at the start of `month`. `gifts` are in the order of agreement.
pub fn Shelf.new(good: Good, gifts: [Gift], month: Month) -> Shelf {
  claim result.is_after(good, gifts, month)
  claim result.good == good and result.month >= month and result.lots.size == gifts.size
  claim every i, gift in gifts { result.lots[i].gift == gift }

  var shelf = Shelf { good, month: 0, lots: [], uses: [] }
  for at, gift in gifts {
    invariant after_gifts(good, gifts[..at]) == shelf
    invariant shelf.good == good and shelf.lots.size == at
    invariant every i in 0..at { shelf.lots[i].gift == gifts[i] }

    shelf = shelf.moved_to(gift.first_month).with_gift(gift)
  }

  shelf.moved_to(month)
}

// Returns the shelf once all of its stock has been used or thrown out.
pub fn Shelf.run_out(self) -> Shelf {
  claim result.follows(self) and every lot in result.lots { lot.to_use == 0 }

  last = @lots.map(it => it.gift.use_by).max() else 0
  @moved_to(last + 1)
}

// Whether this is the same shelf at a later time. What was settled stays so, and no gift's number
// changes unless the monthly use does.
pub spec fn Shelf.follows(self, earlier: Shelf) -> Bool {
  is_steady = every month: Month {
    if month >= earlier.month { @good.need_in(month) == @good.need_in(earlier.month) }
  }

  @good == earlier.good
    and @month >= earlier.month
    and only_adds_from(earlier.month, earlier.uses, @uses)
    and @lots.size == earlier.lots.size
    and every i, lot in earlier.lots {
      @lots[i].gift == lot.gift and (@lots[i].used == lot.used or not is_steady)
    }
}

pub spec fn only_adds_from(month: Int, was: [Use], now: [Use]) -> Bool {
  was.size <= now.size
    and (every i in 0..was.size { now[i] == was[i] })
    and every i in was.size..now.size { now[i].month >= month }
}

pub fn Shelf.units_used_in(self, month: Month) -> Units {
  claim result == used_in(@uses, month)

  @uses.sum(it => if it.month == month { it.units } else { 0 })
}

pub fn Shelf.units_of(self, lot: Size, month: Month) -> Units {
  @uses.sum(it => if it.lot == lot and it.month == month { it.units } else { 0 })
}

// The units that have to be used from one month to the end of another. `from` is no later than the
// shelf's own month.
pub fn Shelf.due(self, from: Month, to: Month) -> Int {
  settled: Int = @uses.sum(it => if from <= it.month <= to { it.units } else { 0 })
  settled + @lots.sum(it => if it.gift.use_by <= to { it.to_use } else { 0 })
}

// ## How many

// How many units could be used of a new gift that has these dates.
pub fn Shelf.room_for(self, first_month: Month, use_by: Month) -> Size {
  @passed_room(first_month, use_by).sum() + room(@lots, @month, @good.need_in(@month), use_by)
}

// What's unmet in those of its months that are settled. There are none, unless the clock has been
// put back since an earlier gift was agreed.
fn Shelf.passed_room(self, first_month: Month, use_by: Month) -> List<Units> {
  claim result.size == max(0, min(@month, use_by + 1) - first_month)
  claim every i, units in result {
    units == @good.need_in(first_month + i) - used_in(@uses, first_month + i)
  }

  List.filled_by(max(0, min(@month, use_by + 1) - first_month), i => {
    @good.need_in(first_month + i) - @units_used_in(first_month + i)
  })
}

fn Shelf.with_gift(take self, gift: Gift) -> Shelf {
  require gift.first_month <= @month

  // It gets all the room that there is, and the earlier gifts keep their numbers.
  claim result.lots.size == @lots.size + 1 and every i, lot in @lots { result.lots[i] == lot }
  claim result.lots[@lots.size].gift == gift
  claim result.lots[@lots.size].used == min(gift.quantity, @room_for(gift.first_month, gift.use_by))
  claim result.good == @good and result.month == @month
  claim only_adds_from(gift.first_month, @uses, result.uses)

  used = min(gift.quantity, @room_for(gift.first_month, gift.use_by))
  late = valuation.spread(used, @passed_room(gift.first_month, gift.use_by))
  spec (old_lots, old_uses) = (@lots, @uses)
  var shelf = self
  for i, units in late {
    invariant only_adds_from(gift.first_month, old_uses, shelf.uses)
    invariant every k in old_uses.size..shelf.uses.size {
      shelf.uses[k].lot == old_lots.size and shelf.uses[k].month < gift.first_month + i
    }

    invariant every it: Month {
      at = it - gift.first_month
      used_in(shelf.uses, it) == used_in(old_uses, it) + if 0 <= at < i { late[at] } else { 0 }
    }

    invariant every lot in 0..=old_lots.size {
      used_from(shelf.uses, lot)
        == if lot == old_lots.size { late[..i].sum() } else { used_from(old_uses, lot) }
    }

    if units > 0 {
      shelf.uses.push(Use { month: gift.first_month + i, lot: shelf.lots.size, units })
    }
  }

  shelf.lots.push(Lot { gift, used, to_use: used - late.sum() })
  shelf
}

// The most units that could be used from `month` to this date, while every lot's still are by
// theirs.
fn room(lots: [Lot], month: Month, need: Quantity, use_by: Month) -> Int {
  // That many fit by this date and every later one, and one more wouldn't.
  claim if use_by < month {
    result == 0
  } else {
    (every date: Month {
      if date >= use_by { result <= spare_by(lots, month, need, date) }
    })
      and any date: Month {
        date >= use_by and result == spare_by(lots, month, need, date)
      }
  }

  if use_by < month { return 0 }

  // What's due by this date, and then in each month after it.
  last = lots.map(it => it.gift.use_by).max() else use_by
  var due = List.filled(max(0, last - use_by) + 1, 0)
  for at, lot in lots {
    invariant every n in 1..=due.size { due[..n].sum() == due_by(lots[..at], use_by + n - 1) }

    due[max(0, lot.gift.use_by - use_by)] += lot.to_use
  }

  var spare: Int = need * (use_by - month), least = spare + need - due[0]
  for at, units in due {
    invariant spare == need * (use_by + at - month) - due[..at].sum()
    invariant every date in use_by..use_by + at { least <= spare_by(lots, month, need, date) }

    spare += need - units
    prove spare == spare_by(lots, month, need, use_by + at)
    least = min(least, spare)
  }

  least
}

// Shares out the stock that's left afresh, in the order of agreement.
fn replan(lots: [Lot], month: Month, need: Quantity) -> List<Lot> {
  require every lot in lots { lot.to_use <= lot.used <= lot.gift.quantity }

  claim result.size == lots.size
  claim all_fit(result, month, need) and wastes_nothing(result, month, need)
  claim every i, lot in lots {
    gone = lot.used - lot.to_use
    result[i].gift == lot.gift
      and result[i].used == gone + result[i].to_use
      and result[i].to_use
        == min(lot.gift.quantity - gone, room(result[..i], month, need, lot.gift.use_by))
  }

  var planned = List<Lot>()
  for lot in lots {
    gone = lot.used - lot.to_use
    to_use = min(lot.gift.quantity - gone, room(planned, month, need, lot.gift.use_by))
    planned.push(Lot { gift: lot.gift, used: gone + to_use, to_use })
  }

  planned
}

// ## Which first

fn Shelf.moved_to(take self, month: Month) -> Shelf {
  claim result.follows(self) and result.month == max(@month, month)
  claim if month <= @month { result == self }

  var shelf = self
  if shelf.lots.is_empty() { shelf.month = max(shelf.month, month) }
  while shelf.month < month { shelf.settle_month() }
  shelf
}

fn Shelf.settle_month(edit self) {
  claim @follows(old self) and @month == old @month + 1

  need = @good.need_in(@month)
  fill(edit @lots, edit @uses, @month, need)
  @month += 1
  if @good.need_in(@month) != need { @lots = replan(@lots, @month, @good.need_in(@month)) }
}

// Fills a month's need from the units that are to be used.
fn fill(edit lots: List<Lot>, edit uses: List<Use>, month: Month, need: Quantity) {
  // Nothing is bought while there's a unit to use.
  spec given = min(need, (old lots).sum(it => it.to_use))
  claim is_drawn(old lots, old uses, lots, uses, month, given)

  var unmet: Units = need
  while unmet > 0 and first_to_use(lots) is some(lot) {
    invariant unmet <= need and is_drawn(old lots, old uses, lots, uses, month, need - unmet)

    units = min(unmet, lots[lot].to_use)
    uses.push(Use { month, lot, units })
    lots[lot].to_use -= units
    unmet -= units
  }
}

// Whether `count` units have gone from the lots to this month, and nothing else has changed.
spec fn is_drawn(
  old_lots: [Lot],
  old_uses: [Use],
  lots: [Lot],
  uses: [Use],
  month: Month,
  count: Int,
) -> Bool {
  if lots.size != old_lots.size or not only_adds_from(month, old_uses, uses) { return false }

  // No lot is opened while one that's ahead of it has any to use.
  is_in_order = every i in old_uses.size..uses.size {
    opened = uses[i].lot
    uses[i].month == month
      and opened < lots.size
      and old_lots[opened].to_use > 0
      and every other, lot in lots { lot.to_use == 0 or not is_ahead(lots, other, opened) }
  }

  keeps_units = every i, was in old_lots {
    lots[i].gift == was.gift
      and lots[i].used == was.used
      and lots[i].to_use <= was.to_use
      and used_from(uses, i) + lots[i].to_use == used_from(old_uses, i) + was.to_use
  }

  is_in_order
    and keeps_units
    and lots.sum(it => it.to_use) == old_lots.sum(it => it.to_use) - count
    and (every date: Month { due_by(lots, date) == max(0, due_by(old_lots, date) - count) })
    and every it: Month {
      used_in(uses, it) == used_in(old_uses, it) + if it == month { count } else { 0 }
    }
}

// The soonest date is first, and on a tie the gift that was agreed earlier.
spec fn is_ahead(lots: [Lot], a: Int, b: Int) -> Bool {
  lots[a].gift.use_by < lots[b].gift.use_by
    or (lots[a].gift.use_by == lots[b].gift.use_by and a < b)
}

fn first_to_use(lots: [Lot]) -> Size? {
  claim if result is some(first) { first < lots.size and lots[first].to_use > 0 }
  claim every i, lot in lots {
    if lot.to_use > 0 { result is some(first) and not is_ahead(lots, i, first) }
  }

  var first: Size? = none
  for i, lot in lots {
    if lot.to_use == 0 { continue }
    if first is some(best) and lots[best].gift.use_by <= lot.gift.use_by { continue }
    first = i
  }

  first
}

// ## What a new gift leaves alone

// Whether this is the shelf that those gifts make, at the start of that month.
pub spec fn Shelf.is_after(self, good: Good, gifts: [Gift], month: Month) -> Bool {
  opaque

  after_gifts(good, gifts) is some(last) and moved(last, month) == self
}

spec fn after_gifts(good: Good, gifts: [Gift]) -> Shelf? {
  gift = gifts.last() else return Shelf { good, month: 0, lots: [], uses: [] }
  earlier = try after_gifts(good, gifts[..gifts.size - 1])
  added(try moved(earlier, gift.first_month), gift)
}

// A recursive spec can only call code that has an optional result, which is none if it would panic.
fn moved(shelf: Shelf, month: Month) -> Shelf? { shelf.moved_to(month) }
fn added(shelf: Shelf, gift: Gift) -> Shelf? { shelf.with_gift(gift) }

// Gifts that are agreed now change no earlier gift's number, and no month that has begun.
pub proof fn later_gifts_take_nothing(
  was: Shelf,
  now: Shelf,
  good: Good,
  gifts: [Gift],
  count: Size,
  month: Month,
) {
  require count <= gifts.size and every i in count..gifts.size { gifts[i].first_month == month }
  require was.is_after(good, gifts[..count], month) and now.is_after(good, gifts, month)

  claim was.lots.size <= now.lots.size and every i, lot in was.lots { now.lots[i] == lot }
  claim only_adds_from(month, was.uses, now.uses)
  claim if gifts.size == count + 1 { added(was, gifts[count]) == now }

  if count < gifts.size {
    spec earlier = gifts[..gifts.size - 1]
    if after_gifts(good, earlier) is some(last) and moved(last, month) is some(between) {
      prove earlier[..count] == gifts[..count]
      later_gifts_take_nothing(was, between, good, earlier, count, month)
    }
  }
}
