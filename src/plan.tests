fn rice(monthly_use: Quantity) -> Good {
  Good {
    name: "Rice",
    unit: "bags",
    prices: Prices { unit_price: 4, storage_cost: 0 },
    monthly_use,
  }
}

fn gift_of(quantity: Quantity, first_month: Month, use_by: Month) -> Gift {
  Gift { offer_id: "", quantity, first_month, use_by, collection_cost: 0 }
}

// Each gift's credit in months 1 to 4.
fn by_month(plan: Plan) -> List<Text> {
  plan.credits.map(credit => [1, 2, 3, 4].map(month => "{credit.units_in(month)}").join(" "))
}

test "a second gift begins where the first runs out" {
  plan = Plan(rice(100), [gift_of(160, 1, 4), gift_of(500, 1, 3)], 1)
  expect by_month(plan) == ["100 60 0 0", "0 40 100 0"]
  expect plan.uncovered(3) == 0 and plan.uncovered(4) == 100
}

test "a gift that was agreed first keeps its months, even if a later one expires sooner" {
  plan = Plan(rice(100), [gift_of(200, 1, 4), gift_of(100, 1, 1)], 1)
  expect by_month(plan) == ["100 100 0 0", "0 0 0 0"]
}

test "a gift gets no credit for a month before it was agreed, or if its date has passed" {
  plan = Plan(rice(100), [gift_of(150, 3, 4), gift_of(100, 2, 1)], 1)
  expect by_month(plan) == ["0 0 100 50", "0 0 0 0"]
}

test "a change of monthly use leaves earlier months as they were" {
  var good = rice(100)
  good.set_monthly_use(999, from: 2)
  good.set_monthly_use(30, from: 2)
  good.set_monthly_use(50, from: 4)
  expect by_month(Plan(good, [gift_of(400, 1, 4)], 4)) == ["100 30 30 50"]
}

type Few = Int where 1 <= it <= 12

// The changes of monthly use can come in any order, since a clock that ran ahead may be put right.
test "a plan matches a model that hands out one unit at a time" (
  monthly_use: Few,
  changes: List<(Few, Few)>,
  drawn: List<(Few, Few, Few)>,
) {
  var good = rice(monthly_use), needs = List.filled(14, Int(monthly_use))
  for (new_use, from) in changes {
    good.set_monthly_use(new_use, from)
    if new_use == needs[13] { continue }  // Saving the listed figure again isn't a change.
    for month in from..14 { needs[month] = new_use }
  }

  gifts = drawn.map(((quantity, first_month, use_by)) => gift_of(quantity, first_month, use_by))
  plan = Plan(good, gifts, 13)
  var taken = List.filled(14, 0)
  for i, gift in gifts {
    var left: Int = gift.quantity
    for month in 0..14 {
      var given = 0
      while gift.first_month <= month <= gift.use_by and left > 0 and taken[month] < needs[month] {
        taken[month] += 1
        given += 1
        left -= 1
      }

      expect plan.credits[i].units_in(month) == given
    }

    expect plan.credits[i].estimate.unused == left
  }

  for month in 0..14 { expect plan.uncovered(month) == needs[month] - taken[month] }
}
