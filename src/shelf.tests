import ./testing/histories { Few, History, Steps, last_month }
import ./testing/model { model_of }
import ./testing/samples { gift_of, saved_rice }

// What each gift supplies in months 1 to 4.
fn by_month(good: Good, gifts: [Gift]) -> List<Text> {
  shelf = Shelf(good, gifts, 1).run_out()
  List.filled_by(gifts.size, i => [1, 2, 3, 4].map(month => "{shelf.units_of(i, month)}").join(" "))
}

test "a later gift begins where the first runs out, unless its date is sooner" {
  first = gift_of(160, 1, 4)
  expect by_month(saved_rice(), [first, gift_of(500, 1, 4)]) == ["100 60 0 0", "0 40 100 100"]
  expect by_month(saved_rice(), [first, gift_of(500, 1, 3)]) == ["0 0 60 100", "100 100 40 0"]
}

test "a gift is never pushed past its date" {
  expect by_month(saved_rice(), [gift_of(350, 1, 4), gift_of(200, 1, 2), gift_of(9, 1, 1)])
    == ["50 100 100 100", "50 0 0 0", "0 0 0 0"]
}

test "a gift gets no month before it was agreed, and none if its date has passed" {
  expect by_month(saved_rice(), [gift_of(150, 3, 4), gift_of(100, 2, 1)])
    == ["0 0 100 50", "0 0 0 0"]
}

test "a change of monthly use leaves earlier months as they were" {
  var good = saved_rice()
  good.set_monthly_use(999, from: 2)
  good.set_monthly_use(30, from: 2)
  good.set_monthly_use(50, from: 4)
  expect by_month(good, [gift_of(400, 1, 4)]) == ["100 30 30 50"]
}

test "a rise in monthly use finds room for what was left over, but not in the months before it" {
  var good = saved_rice()
  good.set_monthly_use(200, from: 3)
  expect by_month(good, [gift_of(300, 1, 4), gift_of(300, 1, 3)]) == ["0 100 0 200", "100 0 200 0"]
}

test "after the clock is put back, a gift gets what's free in the months that were passed" {
  gifts = [gift_of(150, 1, 4), gift_of(100, 3, 4), gift_of(300, 2, 3)]
  expect by_month(saved_rice(), gifts) == ["100 50 0 0", "0 0 0 100", "0 50 100 0"]
}

// ## Against the plain model

test "a shelf matches a model that follows each unit" (monthly_use: Few, steps: Steps) {
  var history = History(monthly_use)
  for step in steps { history.take_step(step) }
  shelf = Shelf(history.good, history.gifts, history.next_month).run_out()
  for i, stock in model_of(history.needs, history.gifts) {
    expect shelf.lots[i].used == stock.used_in.size and shelf.lots[i].to_use == 0
    for month in 0..last_month {
      expect shelf.units_of(i, month) == stock.used_in.count(it => it == month)
    }
  }
}
