// What a gift would really save. The server and the page both use this, so the estimate that a
// donor sees as they type is the one that staff decide on.
//
// A gift's `room` is the need that no other gift covers, in each month from the first in which it
// can be used to its use-by month.
import ./amounts { Cost, Money, Prices, Quantity, Units }

pub data Estimate {
  uses: List<Units>,  // There's one for each month of the room.
  used: Int,
  unused: Int,
  purchases_avoided: Money,
  storage: Money,
  collection: Money,
  saving: Money,
}

// Returns how many units would be used in each month.
pub fn spread(quantity: Quantity, room: [Units]) -> List<Units> {
  // Each month takes what it needs, for as long as the gift lasts.
  claim result.size == room.size
  claim every i in 0..room.size { result[i] == min(room[i], quantity - result[..i].sum()) }

  // No month gets more than it needs, no unit is used twice, and none is wasted while there's room.
  claim every i in 0..room.size { result[i] <= room[i] }
  claim result.sum() == min(quantity, room.sum())
  claim if quantity >= room.sum() { result == room }

  var uses = List<Units>(), left: Units = quantity
  for needed in room {
    used = min(needed, left)
    uses.push(used)
    left -= used
  }

  uses
}

pub fn estimate(quantity: Quantity, room: [Units], prices: Prices, collection: Cost) -> Estimate {
  claim result.used == min(quantity, room.sum()) and result.used + result.unused == quantity
  claim result.uses == spread(quantity, room) and result.used == result.uses.sum()
  claim result.purchases_avoided == prices.unit_price * result.used
  claim result.storage.units == prices.storage_cost.units * unit_months(quantity, result.uses)
  claim result.collection == collection
  claim result.saving == result.purchases_avoided - result.storage - collection

  // However large a gift is, it never saves more than the charity would have spent by its date.
  claim result.saving.units <= prices.unit_price.units * room.sum()
  claim result.storage >= 0

  uses = spread(quantity, room)
  used: Int = uses.sum()
  purchases_avoided = prices.unit_price * used
  storage = prices.storage_cost * months_on_shelf(quantity, uses)
  saving = purchases_avoided - storage - collection
  Estimate { uses, used, unused: quantity - used, purchases_avoided, storage, collection, saving }
}

// Storage is paid on each unit that's left at the end of each month, even if it's never used.
pub spec fn unit_months(quantity: Int, uses: [Units]) -> Int {
  if uses.is_empty() { return 0 }
  unit_months(quantity, uses[..uses.size - 1]) + (quantity - uses.sum())
}

// Once a gift fills its room, more units never raise its saving. Each one lowers it by the cost of
// storing it until its date.
pub proof fn unused_units_add_nothing(
  enough: Quantity,
  more: Quantity,
  room: [Units],
  prices: Prices,
  collection: Cost,
) {
  require room.sum() <= enough <= more

  spec smaller = estimate(enough, room, prices, collection)
  spec larger = estimate(more, room, prices, collection)
  claim larger.saving <= smaller.saving
  claim smaller.saving.units - larger.saving.units
    == prices.storage_cost.units * (more - enough) * room.size

  extra_units_stay(enough, more, room)
}

proof fn extra_units_stay(fewer: Int, more: Int, uses: [Units]) {
  claim unit_months(more, uses) == unit_months(fewer, uses) + (more - fewer) * uses.size

  if not uses.is_empty() { extra_units_stay(fewer, more, uses[..uses.size - 1]) }
}

fn months_on_shelf(quantity: Quantity, uses: [Units]) -> Int {
  claim result == unit_months(quantity, uses)

  var left: Int = quantity, total = 0
  for used in uses {
    left -= used
    total += left
  }

  total
}

// Returns the smallest amount, up to `offered`, that saves the most. That's 0 if none would be
// used.
fn best_quantity(offered: Quantity, room: [Units], prices: Prices) -> Units {
  var best: Units = 0
  for months_stored, needed in room {
    if prices.storage_cost * months_stored >= prices.unit_price { break }
    best = min(offered, best + needed)
  }

  best
}

pub type Advice =
  | take_all
  | take_fewer(quantity: Quantity, saving: Money)
  | fewer_will_do(quantity: Quantity, saving: Money)  // The rest neither saves nor costs anything.
  | take_none

pub fn advise(offered: Quantity, room: [Units], prices: Prices, collection: Cost) -> Advice {
  // All is advised only if it saves money, and fewer only if that saves more.
  spec whole = estimate(offered, room, prices, collection).saving
  claim if result is :take_all { whole > 0 }
  claim if result is :take_fewer(fewer, more) {
    fewer < offered
      and more == estimate(fewer, room, prices, collection).saving
      and more > max(0, whole)
  }

  best = Quantity.of(best_quantity(offered, room, prices)) else return :take_none
  saving = estimate(best, room, prices, collection).saving
  if saving <= 0 {
    :take_none
  } else if best >= offered {
    :take_all
  } else if saving > estimate(offered, room, prices, collection).saving {
    :take_fewer(best, saving)
  } else {
    :fewer_will_do(best, saving)
  }
}
