// How one good's need is shared among its agreed gifts. A plan is never saved. It's worked out from
// the good and its gifts whenever it's read, so it can't fall behind either of them.
import ../share/amounts { Cost, Quantity, Units }
import ../share/months { Month }
import ../share/valuation { Estimate }
import ./good { Good }
import ./offer { Terms }

// What a plan needs to know of an offer, which leaves out who made it.
pub data Gift {
  offer_id: Text,
  quantity: Quantity,
  first_month: Month,
  use_by: Month,
  collection_cost: Cost,
}

pub fn Gift.of(offer_id: Str, terms: Terms, quantity: Quantity, first_month: Month) -> Gift {
  Gift {
    offer_id,
    quantity,
    first_month,
    use_by: terms.use_by,
    collection_cost: terms.collection_cost,
  }
}

pub data Credit { gift: Gift, estimate: Estimate }

pub fn Credit.units_in(self, month: Month) -> Units {
  @estimate.uses.get(month - @gift.first_month) else 0
}

pub type Plan { pub readonly good: Good, pub readonly credits: List<Credit> }
  // Two gifts never get credit for the same month's need.
  claim every month: Month {
    @credits.sum(it => it.units_in(month)) <= @good.need_in(month)
  }

// `gifts` are in the order that they were agreed.
pub fn Plan.new(good: Good, gifts: [Gift]) -> Plan {
  var plan = Plan { good, credits: [] }
  for gift in gifts { plan.add(gift) }
  plan
}

pub fn Plan.add(edit self, gift: Gift) {
  // A gift takes nothing from those that were agreed before it.
  claim every i, earlier in old @credits { @credits[i] == earlier }

  @credits.push(@credit_for(gift))
}

pub fn Plan.covered(self, month: Month) -> Units { @credits.sum(it => it.units_in(month)) }
pub fn Plan.uncovered(self, month: Month) -> Units { @good.need_in(month) - @covered(month) }

pub fn Plan.credit_of(self, offer_id: Str) -> Credit? {
  @credits.first_where(it => it.gift.offer_id == offer_id)
}

// Returns the credit that a gift would get if it were agreed next.
pub fn Plan.credit_for(self, gift: Gift) -> Credit {
  claim every month: Month { result.units_in(month) <= @uncovered(month) }
  claim every month: Month {
    if month < gift.first_month or month > gift.use_by { result.units_in(month) == 0 }
  }

  room = @room_for(gift)
  Credit {
    gift,
    estimate: valuation.estimate(gift.quantity, room, @good.prices, gift.collection_cost),
  }
}

fn Plan.room_for(self, gift: Gift) -> List<Units> {
  claim result.size == max(0, gift.use_by - gift.first_month + 1)
  claim every i in 0..result.size { result[i] == @uncovered(gift.first_month + i) }

  List.filled_by(max(0, gift.use_by - gift.first_month + 1), i => @uncovered(gift.first_month + i))
}

pub data MonthNeed { key month: Month, need: Quantity, uncovered: Units }

pub fn Plan.outlook(self, from: Month, month_count: Size) -> List<MonthNeed> {
  List.filled_by(month_count, i => MonthNeed {
    month: from + i,
    need: @good.need_in(from + i),
    uncovered: @uncovered(from + i),
  })
}
