import ./testing/samples { saved_rice }

pub fn gift_of(quantity: Quantity, first_month: Month, use_by: Month) -> Gift {
  Gift { offer_id: "", quantity, first_month, use_by, collection_cost: 0 }
}

// What each gift supplies in months 1 to 4.
fn by_month(good: Good, gifts: [Gift]) -> List<Text> {
  shelf = Shelf(good, gifts, 1).run_out()
  List.filled_by(gifts.size, i => [1, 2, 3, 4].map(month => "{shelf.units_of(i, month)}").join(" "))
}

test "a later gift begins where the first runs out, unless its date is sooner" {
  first = gift_of(160, 1, 4)
  expect by_month(saved_rice(), [first, gift_of(500, 1, 4)]) == ["100 60 0 0", "0 40 100 100"]
  expect by_month(saved_rice(), [first, gift_of(500, 1, 3)]) == ["0 0 60 100", "100 100 40 0"]
}

test "a gift is never pushed past its date" {
  expect by_month(saved_rice(), [gift_of(350, 1, 4), gift_of(200, 1, 2), gift_of(9, 1, 1)])
    == ["50 100 100 100", "50 0 0 0", "0 0 0 0"]
}

test "a gift gets no month before it was agreed, and none if its date has passed" {
  expect by_month(saved_rice(), [gift_of(150, 3, 4), gift_of(100, 2, 1)])
    == ["0 0 100 50", "0 0 0 0"]
}

test "a change of monthly use leaves earlier months as they were" {
  var good = saved_rice()
  good.set_monthly_use(999, from: 2)
  good.set_monthly_use(30, from: 2)
  good.set_monthly_use(50, from: 4)
  expect by_month(good, [gift_of(400, 1, 4)]) == ["100 30 30 50"]
}

test "a rise in monthly use finds room for what was left over, but not in the months before it" {
  var good = saved_rice()
  good.set_monthly_use(200, from: 3)
  expect by_month(good, [gift_of(300, 1, 4), gift_of(300, 1, 3)]) == ["0 100 0 200", "100 0 200 0"]
}

test "after the clock is put back, a gift gets what's free in the months that were passed" {
  gifts = [gift_of(150, 1, 4), gift_of(100, 3, 4), gift_of(300, 2, 3)]
  expect by_month(saved_rice(), gifts) == ["100 50 0 0", "0 0 0 100", "0 50 100 0"]
}

// ## A plain model

// A gift's units that are still on the shelf, and the month in which each of the others was used.
pub data Stock { gift: Gift, left: Int, used_in: List<Int> = [], to_use: Int = 0 }

pub const last_month = 30

// Whether all the units that are to be used fit in the months from this one, at this need.
fn all_fit(stocks: [Stock], month: Int, need: Int) -> Bool {
  stocks.all(last => {
    due = stocks.sum(it => if it.gift.use_by <= last.gift.use_by { it.to_use } else { 0 })
    due <= need * max(0, last.gift.use_by - month + 1)
  })
}

// Follows each unit, and plans afresh every month from what was known by then. A gift that was
// agreed after the clock was put back takes what's unmet in months that had been passed.
pub fn model_of(needs: [Int], gifts: [Gift]) -> List<Stock> {
  var stocks = List<Stock>(), unmet = needs.list()
  for month, need in needs {
    while gifts.get(stocks.size) is some(gift) and gift.first_month <= month {
      var stock = Stock { gift, left: gift.quantity }
      for passed in gift.first_month..month {
        while passed <= gift.use_by and stock.left > 0 and unmet[passed] > 0 {
          stock.used_in.push(passed)
          stock.left -= 1
          unmet[passed] -= 1
        }
      }

      stocks.push(stock)
    }

    for edit stock in stocks { stock.to_use = 0 }
    for i in 0..stocks.size {
      // Each gift in turn takes more for as long as they all fit, by ever smaller steps.
      var step = if month <= stocks[i].gift.use_by { stocks[i].left } else { 0 }
      while step > 0 {
        stocks[i].to_use += step
        if stocks[i].to_use > stocks[i].left or not all_fit(stocks, month, need) {
          stocks[i].to_use -= step
          step /= 2
        }
      }
    }

    for i in List.filled_by(stocks.size, i => i).sorted_by(i => (stocks[i].gift.use_by, i)) {
      for _ in 0..min(stocks[i].to_use, unmet[month]) {
        stocks[i].used_in.push(month)
        stocks[i].left -= 1
        unmet[month] -= 1
      }
    }
  }

  stocks
}

pub type Few = Int where 1 <= it <= 12
pub type Several = Int where 1 <= it <= 40

// A gift of so many that keeps for so many months, a month passing, a new monthly use, or the clock
// being put back to an earlier month.
pub type Step = agree(Several, Few) | wait | set_use(Few) | put_back(Few)
pub type Steps = List<Step> where it.size <= 16

pub data History { good: Good, needs: List<Int>, gifts: List<Gift> = [], next_month: Month = 1 }

pub fn History.new(monthly_use: Few) -> History {
  History {
    good: Good { ..saved_rice(), monthly_use },
    needs: List.filled(last_month, Int(monthly_use)),
  }
}

pub fn History.take_step(edit self, step: Step) {
  match step {
    :agree(quantity, months) =>
      @gifts.push(gift_of(quantity, @next_month, @next_month + months - 1))
    :wait => @next_month += 1
    :put_back(month) => @next_month = min(@next_month, month)
    :set_use(new_use) => {
      if new_use == @good.monthly_use { return }  // Saving the listed figure again isn't a change.
      @good.set_monthly_use(new_use, from: @next_month)
      for month in @next_month..last_month { @needs[month] = new_use }
    }
  }
}

test "a shelf matches a model that follows each unit" (monthly_use: Few, steps: Steps) {
  var history = History(monthly_use)
  for step in steps { history.take_step(step) }
  shelf = Shelf(history.good, history.gifts, history.next_month).run_out()
  for i, stock in model_of(history.needs, history.gifts) {
    expect shelf.lots[i].used == stock.used_in.size and shelf.lots[i].to_use == 0
    for month in 0..last_month {
      expect shelf.units_of(i, month) == stock.used_in.count(it => it == month)
    }
  }
}
