// What a gift would really save. The server and the page both use this, so the estimate that a
// donor sees as they type is the one that staff decide on.
//
// Whichever gift is opened first, a new one spares the earliest purchases that the others leave,
// and the shelf holds that many more units until then. So that's the storage that it adds, its own
// and theirs together.
import ./amounts { Cost, Money, Prices, Quantity, Units }

// What there is for a gift with some date, counting from the first month in which it can be used.
pub data Room {
  purchases: List<Units>,  // the most that it could spare in each month, even one after its date
  months: Size,            // to the end of its use-by month
}

pub data Estimate {
  spared: List<Units>,  // the purchases that it spares in each month
  used: Int,
  unused: Int,
  purchases_avoided: Money,
  storage: Money,  // This includes the cost of keeping other gifts longer.
  collection: Money,
  saving: Money,
}

// Returns how many units go to each month.
pub fn spread(quantity: Size, room: [Units]) -> List<Units> {
  // Each month takes what it needs, for as long as the gift lasts.
  claim result.size == room.size
  claim every i in 0..room.size { result[i] == min(room[i], quantity - result[..i].sum()) }

  // No month gets more than it needs, no unit is used twice, and none is wasted while there's room.
  claim every i in 0..room.size { result[i] <= room[i] }
  claim result.sum() == min(quantity, room.sum())
  claim if quantity >= room.sum() { result == room }

  var uses = List<Units>(), left: Size = quantity
  for needed in room {
    invariant left == quantity - uses.sum()

    used = min(needed, left)
    uses.push(used)
    left -= used
  }

  uses
}

pub fn estimate(quantity: Quantity, room: Room, prices: Prices, collection: Cost) -> Estimate {
  claim result.used == min(quantity, room.purchases.sum())
  claim result.used + result.unused == quantity
  claim result.spared == spread(quantity, room.purchases) and result.used == result.spared.sum()
  claim result.purchases_avoided == prices.unit_price * result.used
  claim result.storage.units
    == prices.storage_cost.units
      * (unit_months(result.used, result.spared) + result.unused * room.months)
  claim result.collection == collection
  claim result.saving == result.purchases_avoided - result.storage - collection

  // However large a gift is, it never saves more than the purchases that it could spare.
  claim result.saving.units <= prices.unit_price.units * room.purchases.sum()
  claim result.storage >= 0

  spared = spread(quantity, room.purchases)
  used: Int = spared.sum()
  unused = quantity - used
  purchases_avoided = prices.unit_price * used
  storage = prices.storage_cost * (months_on_shelf(used, spared) + unused * room.months)
  saving = purchases_avoided - storage - collection
  Estimate { spared, used, unused, purchases_avoided, storage, collection, saving }
}

// Storage is paid on each unit that's left at the end of each month.
pub spec fn unit_months(quantity: Int, uses: [Units]) -> Int {
  if uses.is_empty() { return 0 }
  unit_months(quantity, uses[..uses.size - 1]) + (quantity - uses.sum())
}

// Once a gift fills its room, more units never raise its saving. Each one lowers it by the cost of
// storing it until its date.
pub proof fn unused_units_add_nothing(
  enough: Quantity,
  more: Quantity,
  room: Room,
  prices: Prices,
  collection: Cost,
) {
  require room.purchases.sum() <= enough <= more

  spec smaller = estimate(enough, room, prices, collection)
  spec larger = estimate(more, room, prices, collection)
  claim larger.saving <= smaller.saving
  claim smaller.saving.units - larger.saving.units
    == prices.storage_cost.units * (more - enough) * room.months
}

pub fn months_on_shelf(quantity: Int, uses: [Units]) -> Int {
  claim result == unit_months(quantity, uses)

  var left: Int = quantity, total = 0
  for used in uses {
    left -= used
    total += left
  }

  total
}

// Returns the smallest amount, up to `offered`, that saves the most. That's 0 if none would be
// used.
fn best_quantity(offered: Quantity, room: Room, prices: Prices) -> Units {
  var best: Units = 0
  for months_stored, needed in room.purchases {
    if prices.storage_cost * months_stored >= prices.unit_price { break }
    best = min(offered, best + needed)
  }

  best
}

pub type Advice =
  | take_all
  | take_fewer(quantity: Quantity, saving: Money)
  | fewer_will_do(quantity: Quantity, saving: Money)  // The rest neither saves nor costs anything.
  | take_none

pub fn advise(offered: Quantity, room: Room, prices: Prices, collection: Cost) -> Advice {
  // All is advised only if it saves money, and fewer only if that saves more.
  spec whole = estimate(offered, room, prices, collection).saving
  claim if result is :take_all { whole > 0 }
  claim if result is :take_fewer(fewer, more) {
    fewer < offered
      and more == estimate(fewer, room, prices, collection).saving
      and more > max(0, whole)
  }

  best = Quantity.of(best_quantity(offered, room, prices)) else return :take_none
  saving = estimate(best, room, prices, collection).saving
  if saving <= 0 {
    :take_none
  } else if best >= offered {
    :take_all
  } else if saving > estimate(offered, room, prices, collection).saving {
    :take_fewer(best, saving)
  } else {
    :fewer_will_do(best, saving)
  }
}
