// What anyone may know of a good's coming months, which is enough for the page to value an offer.
import ./amounts { Quantity, Units }
import ./months { Month }
import ./valuation { Estimate, Room }

pub data MonthNeed {
  key month: Month,
  need: Quantity,
  uncovered: Units,  // the purchases that no gift has spared
  due_by: Int,  // the agreed units that have to be used from next month to the end of this one
  most_usable: Size,  // of a new gift that has this use-by month
}

// The room that a new gift with this date has.
pub fn room_until(outlook: [MonthNeed], use_by: Month) -> Room {
  in_date = outlook.filter(it => it.month <= use_by)
  most = in_date.last()?.most_usable else 0
  Room { purchases: valuation.spread(most, outlook.map(it => it.uncovered)), months: in_date.size }
}

// Where one gift falls among the others. Both lists begin with its first month.
pub data Placing {
  uses: List<Units>,        // in each month to its date
  others: List<MonthNeed>,  // as if this gift's units were to be bought
}

// Where a new gift would fall. It goes after the stock that's due by its date, and ahead of the
// rest.
pub fn placing(outlook: [MonthNeed], use_by: Month, estimate: Estimate) -> Placing {
  in_date = outlook.filter(it => it.month <= use_by)
  var ahead = in_date.last()?.due_by else 0, free = List<Units>()
  for month in in_date {
    taken = min(ahead, month.need - month.uncovered)
    ahead -= taken
    free.push(month.need - taken)
  }

  uses = valuation.spread(estimate.used, free)
  var others = outlook.list()
  for i, units in estimate.spared { others[i].uncovered -= units }
  for i, units in uses { others[i].uncovered += units }
  Placing { uses, others }
}
