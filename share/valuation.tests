const rice = Prices { unit_price: 4, storage_cost: 0.25 }

// The room of a gift that pushes no other back.
fn in_date(purchases: [Units]) -> Room { Room { purchases, months: purchases.size } }

test "a gift that's all used saves its price, less storage and collection" {
  // 150 bags are left after the first month, and 50 after the second.
  expect estimate(250, in_date([100, 100, 100, 100]), rice, 30) == Estimate {
    spared: [100, 100, 50, 0],
    used: 250,
    unused: 0,
    purchases_avoided: 1000,
    storage: 50,
    collection: 30,
    saving: 920,
  }
}

test "units that outlast their date save nothing, and still have to be stored" {
  // 500, 460 and 360 bags are left at the ends of the months.
  result = estimate(500, in_date([0, 40, 100]), rice, 0)
  expect result.used == 140 and result.unused == 360
  expect result.purchases_avoided == 560 and result.storage == 330 and result.saving == 230
}

test "a gift pays for keeping the stock that it pushes past its own date" {
  // The shelf holds 100 more for four months. The other 200 are stored for three.
  result = estimate(300, Room { purchases: [0, 0, 0, 0, 100], months: 3 }, rice, 0)
  expect result.used == 100 and result.storage == 250 and result.saving == 150
}

test "a gift with no room is a loss" {
  expect estimate(10, in_date([]), rice, 30).saving == -30
  expect estimate(10, in_date([0, 0]), rice, 30).saving == -35
}

test "the largest gift at the highest prices doesn't overflow" {
  dearest = Prices { unit_price: 100_000, storage_cost: 100_000 }
  room = in_date(List.filled(60, Units(0)))
  expect estimate(1_000_000, room, dearest, 100_000).saving == -6_000_000_100_000
}

test "the best amount stops where storing a unit costs as much as buying it" {
  bulky = Prices { unit_price: 4, storage_cost: 2 }
  expect best_quantity(900, in_date([100, 100, 100, 100]), bulky) == 200
  expect best_quantity(900, in_date([100, 100, 100, 100]), rice) == 400
  expect best_quantity(150, in_date([100, 100, 100, 100]), rice) == 150
  expect best_quantity(900, in_date([0, 0, 100]), bulky) == 0
}

type Few = Int where 1 <= it <= 40
type Small = Int where 0 <= it <= 9

fn in_cents(price: Few, storage: Small) -> Prices {
  Prices { unit_price: Money.units(price), storage_cost: Money.units(storage) }
}

test "the saving matches a model that follows each unit" (
  quantity: Few,
  needs: List<Small>,
  months: Small,
  price: Few,
  storage: Small,
) {
  room = Room { purchases: needs.map(it => Units(it)), months }
  var unmet = copy room.purchases, cents = -700
  for _ in 0..quantity {
    if unmet.find_where(it => it > 0) is some(month) {
      unmet[month] -= 1
      cents += price - storage * month
    } else {
      cents -= storage * months
    }
  }

  expect estimate(quantity, room, in_cents(price, storage), 7).saving.units == cents
}

test "no amount saves more than the best, and every smaller one saves less" (
  offered: Few,
  needs: List<Small>,
  months: Small,
  price: Few,
  storage: Small,
) {
  room = Room { purchases: needs.map(it => Units(it)), months }
  prices = in_cents(price, storage)
  best = best_quantity(offered, room, prices)
  most: Money = if best == 0 { 0 } else { estimate(best, room, prices, 0).saving }
  expect best <= offered
  for quantity in 1..=offered {
    saving = estimate(quantity, room, prices, 0).saving
    expect if quantity < best { saving < most } else { saving <= most }
  }
}

test "the advice matches a model that tries each amount" (
  offered: Few,
  needs: List<Small>,
  months: Small,
  price: Few,
  storage: Small,
  trip: Few,
) {
  room = Room { purchases: needs.map(it => Units(it)), months }
  (prices, collection) = (in_cents(price, storage), Money.units(trip - 1))
  savings = List.filled_by(offered, i => estimate(i + 1, room, prices, collection).saving)
  most = savings.max() else panic("something is offered")
  fewest = (savings.find(most) else panic("it's one of them")) + 1
  advice = advise(offered, room, prices, collection)
  expect (advice is :take_none) == (most <= 0)
  expect (advice is :take_all) == (most > 0 and fewest == offered)
  expect (advice == :take_fewer(fewest, most)) == (most > 0 and most > savings[offered - 1])
  if advice is :fewer_will_do(fewer, saving) { expect fewer == fewest and saving == most }
}

test "the advice is to take nothing unless some amount pays for its collection" {
  expect advise(100, in_date([100]), rice, 399.99) is :take_all
  expect advise(100, in_date([100]), rice, 400) is :take_none
  expect advise(101, in_date([100]), rice, 30) == :take_fewer(100, 370)
  expect advise(100, in_date([0]), rice, 0) is :take_none
}
