// A slow, plain model of the appeal, which the shelf, the plan, the storeroom and the whole server
// are compared with. It mustn't call the code that it checks, or one slip would change both.
import ../../share/amounts { Units }
import ../plan { Gift }
import ./samples { gift_of }

// ## Which units are used when

// A gift's units that are still on the shelf, and the month in which each of the others was used.
pub data Stock { gift: Gift, left: Int, used_in: List<Int> = [], to_use: Int = 0 }

// Whether all the units that are to be used fit in the months from this one, at this need.
fn all_fit(stocks: [Stock], month: Int, need: Int) -> Bool {
  stocks.all(last => {
    due = stocks.sum(it => if it.gift.use_by <= last.gift.use_by { it.to_use } else { 0 })
    due <= need * max(0, last.gift.use_by - month + 1)
  })
}

// Follows each unit, and plans afresh every month from what was known by then. A gift that was
// agreed after the clock was put back takes what's unmet in months that had been passed.
pub fn model_of(needs: [Int], gifts: [Gift]) -> List<Stock> {
  var stocks = List<Stock>(), unmet = needs.list()
  for month, need in needs {
    while gifts.get(stocks.size) is some(gift) and gift.first_month <= month {
      var stock = Stock { gift, left: gift.quantity }
      for passed in gift.first_month..month {
        while passed <= gift.use_by and stock.left > 0 and unmet[passed] > 0 {
          stock.used_in.push(passed)
          stock.left -= 1
          unmet[passed] -= 1
        }
      }

      stocks.push(stock)
    }

    for edit stock in stocks { stock.to_use = 0 }
    for i in 0..stocks.size {
      // Each gift in turn takes more for as long as they all fit, by ever smaller steps.
      var step = if month <= stocks[i].gift.use_by { stocks[i].left } else { 0 }
      while step > 0 {
        stocks[i].to_use += step
        if stocks[i].to_use > stocks[i].left or not all_fit(stocks, month, need) {
          stocks[i].to_use -= step
          step /= 2
        }
      }
    }

    for i in List.filled_by(stocks.size, i => i).sorted_by(i => (stocks[i].gift.use_by, i)) {
      for _ in 0..min(stocks[i].to_use, unmet[month]) {
        stocks[i].used_in.push(month)
        stocks[i].left -= 1
        unmet[month] -= 1
      }
    }
  }

  stocks
}

pub fn units_by_month(stock: Stock) -> List<Units> {
  List.filled_by(stock.gift.use_by - stock.gift.first_month + 1, i => {
    Units(stock.used_in.count(it => it == stock.gift.first_month + i))
  })
}

// ## Storage

// The unit-months that these gifts are stored for, with each one's number of units used kept as it
// is.
pub fn model_storage(needs: [Int], stocks: [Stock]) -> Int {
  var waiting = 0, total = 0
  for month, need in needs {
    waiting += stocks.filter(it => it.gift.first_month == month).sum(it => it.used_in.size)
    waiting -= min(waiting, need)
    total += waiting
    total += stocks.filter(it => it.gift.first_month <= month <= it.gift.use_by).sum(it => it.left)
  }

  total
}

// The unit-months that a gift really spends on the shelf.
pub fn Stock.months_kept(self) -> Int {
  @used_in.sum(month => month - @gift.first_month) + @left * (@gift.use_by - @gift.first_month + 1)
}

// ## The whole appeal

// Its months count from March 2027, when a scene starts, and its money is in cents.

pub data ModelGood { id: Text, price: Int, storage: Int, needs: List<Int> }
pub data ModelRequest { quantity: Int, cents: Int }

pub data ModelOffer {
  id: Text,
  good: Int,
  quantity: Int,
  use_by: Int,
  collection: Int,
  first: Int = 0,
  request: ModelRequest? = none,
}

pub data Appeal {
  month: Int = 0,
  goods: List<ModelGood> = [],
  open: List<ModelOffer> = [],
  gifts: List<ModelOffer> = [],  // in the order that they were agreed
}

// Follows the units of one good's gifts.
pub fn follow(good: ModelGood, gifts: [ModelOffer]) -> List<Stock> {
  model_of(good.needs, gifts.map(it => gift_of(it.quantity, it.first, it.use_by)))
}

// Returns how many of the last gift are used, and what they save.
pub fn value_last(good: ModelGood, stocks: [Stock], collection: Int) -> (Int, Int) {
  last = stocks.size - 1
  added = model_storage(good.needs, stocks) - model_storage(good.needs, stocks[..last])
  used = stocks[last].used_in.size
  (used, good.price * used - good.storage * added - collection)
}

pub fn Appeal.gifts_of(self, good: Int) -> List<ModelOffer> { @gifts.filter(it => it.good == good) }

// What an open offer would come to if it were agreed now, at the amount that's asked for, if any.
pub fn Appeal.value_next(self, open: ModelOffer) -> (Int, Int) {
  next = ModelOffer {
    ..open,
    quantity: open.request?.quantity else open.quantity,
    first: @month + 1,
  }

  good = @goods[open.good]
  value_last(good, follow(good, @gifts_of(open.good) + [next]), open.collection)
}

pub fn Appeal.is_held(self, open: ModelOffer) -> Bool {
  open.request is some(request) and @value_next(open).1 < request.cents
}

// Whether the donor approves by changing an open offer from `was` to `changed`.
pub fn Appeal.is_approval(self, was: ModelOffer, changed: ModelOffer) -> Bool {
  was.request is some(request)
    and changed.quantity == request.quantity
    and changed.collection <= was.collection
    and @value_next(changed).1 >= request.cents
}
