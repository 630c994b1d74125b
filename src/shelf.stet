// Which of a good's gifts are used in which months. A shelf lives through the months in turn, and
// only ever plans the stock that's left, so a month that it has passed is settled.
import ../share/amounts { Quantity, Units }
import ../share/months { Month }
import ../share/valuation
import ./good { Good }
import ./plan { Gift }

// `used` is how many of a gift are used by its date, and `to_use` is how many of those are still on
// the shelf. The gift's other units are left over.
pub data Lot { gift: Gift, used: Units, to_use: Units }

// `lot` is the gift's place in the order of agreement.
pub data Use { month: Month, lot: Size, units: Quantity }

pub type Shelf {
  pub readonly good: Good,
  pub readonly month: Month,     // the first that isn't settled
  pub readonly lots: List<Lot>,  // in the order that they were agreed
  pub readonly uses: List<Use>,  // in the months that are settled
}

// Returns the shelf as it stands at the start of `month`. `gifts` are in the order of agreement.
pub fn Shelf.new(good: Good, gifts: [Gift], month: Month) -> Shelf {
  var shelf = Shelf { good, month: 0, lots: [], uses: [] }
  for gift in gifts {
    shelf.move_to(gift.first_month)
    shelf.add(gift)
  }

  shelf.move_to(month)
  shelf
}

// Returns the shelf once all of its stock has been used or thrown out.
pub fn Shelf.run_out(self) -> Shelf {
  var shelf = copy self
  for lot in @lots { shelf.move_to(lot.gift.use_by + 1) }
  shelf
}

pub fn Shelf.covered(self, month: Month) -> Units {
  @uses.sum(it => if it.month == month { it.units } else { 0 })
}

pub fn Shelf.units_of(self, lot: Size, month: Month) -> Units {
  @uses.sum(it => if it.lot == lot and it.month == month { it.units } else { 0 })
}

// The units that have to be used from one month to the end of another. `from` is no later than the
// shelf's own month.
pub fn Shelf.due(self, from: Month, to: Month) -> Int {
  settled: Int = @uses.sum(it => if from <= it.month <= to { it.units } else { 0 })
  settled + @lots.sum(it => if it.gift.use_by <= to { it.to_use } else { 0 })
}

// ## How many

// How many units could be used of a new gift that has these dates.
pub fn Shelf.room_for(self, first_month: Month, use_by: Month) -> Size {
  @passed_room(first_month, use_by).sum() + room(@lots, @month, @good.need_in(@month), use_by)
}

// What's unmet in those of its months that are settled. There are none, unless the clock has been
// put back since an earlier gift was agreed.
fn Shelf.passed_room(self, first_month: Month, use_by: Month) -> List<Units> {
  List.filled_by(max(0, min(@month, use_by + 1) - first_month), i => {
    @good.need_in(first_month + i) - @covered(first_month + i)
  })
}

fn Shelf.add(edit self, gift: Gift) {
  used = min(gift.quantity, @room_for(gift.first_month, gift.use_by))
  late = valuation.spread(used, @passed_room(gift.first_month, gift.use_by))
  for i, units in late {
    if units > 0 {
      @uses.push(Use { month: gift.first_month + i, lot: @lots.size, units })
    }
  }

  @lots.push(Lot { gift, used, to_use: used - late.sum() })
}

// The most units that could be used from `month` to this date, while every lot's still are by
// theirs.
fn room(lots: [Lot], month: Month, need: Quantity, use_by: Month) -> Int {
  if use_by < month { return 0 }

  // What's due by this date, and then in each month after it.
  var due = [0].list()
  for lot in lots {
    later_by = max(0, lot.gift.use_by - use_by)
    while due.size <= later_by { due.push(0) }
    due[later_by] += lot.to_use
  }

  var spare: Int = need * (use_by - month), least: Int = spare + need
  for units in due {
    spare += need - units
    least = min(least, spare)
  }

  least
}

// Shares out the stock that's left afresh, in the order of agreement.
fn replan(lots: [Lot], month: Month, need: Quantity) -> List<Lot> {
  var planned = List<Lot>()
  for lot in lots {
    gone = lot.used - lot.to_use
    to_use = min(lot.gift.quantity - gone, room(planned, month, need, lot.gift.use_by))
    planned.push(Lot { gift: lot.gift, used: gone + to_use, to_use })
  }

  planned
}

// ## Which first

fn Shelf.move_to(edit self, month: Month) {
  if @lots.is_empty() { @month = max(@month, month) }
  while @month < month { @settle_month() }
}

fn Shelf.settle_month(edit self) {
  need = @good.need_in(@month)
  var unmet: Units = need
  while unmet > 0 and first_to_use(@lots) is some(lot) {
    units = min(unmet, @lots[lot].to_use)
    @uses.push(Use { month: @month, lot, units })
    @lots[lot].to_use -= units
    unmet -= units
  }

  @month += 1
  if @good.need_in(@month) != need { @lots = replan(@lots, @month, @good.need_in(@month)) }
}

// The lot with the soonest date, and on a tie the one that was agreed earlier.
fn first_to_use(lots: [Lot]) -> Size? {
  var first: Size? = none
  for i, lot in lots {
    if lot.to_use == 0 { continue }
    if first is some(best) and lots[best].gift.use_by <= lot.gift.use_by { continue }
    first = i
  }

  first
}
