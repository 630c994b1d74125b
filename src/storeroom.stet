// Tells staff what to open, buy and throw out in each month.
import csv
import fields
import server/backend { Now, Staff, User }
import ../share/amounts { Quantity, Units }
import ../share/months { Month }
import ./access
import ./plan { Plan }
import ./shelf { Shelf, Use, used_in }
import ./sources { Source }
import ./state { State }

// Some units of one gift.
pub data Portion { source: Source, units: Quantity }

pub data PlannedMonth {
  key month: Month,
  need: Quantity,
  uses: List<Portion>,  // The one to open first is first.
  to_buy: Units,
  thrown_out: List<Portion>,  // at the month's end
}

pub PlannedMonth is fields.Fields

pub data GoodPlan {
  key id: Text,
  name: Text,
  unit: Text,
  is_open: Bool,
  months: List<PlannedMonth>,
}

export query plans(staff: Staff, db: State, now: Now) -> List<GoodPlan> {
  good_plans(db, User.of_staff(staff), now)
}

fn good_plans(db: State, user: User, now: Moment) -> List<GoodPlan> {
  access.plans(db, now).map((id, plan) => {
    sources = plan.credits.map(it => Source.of(db, user, it.gift))
    GoodPlan {
      id,
      name: plan.good.name,
      unit: plan.good.unit,
      is_open: plan.good.is_open,
      months: planned_months(plan, sources),
    }
  })
}

// From this month until the last stock is gone, and for 12 months at least. There's a source for
// each of the plan's gifts.
fn planned_months(plan: Plan, sources: [Source]) -> List<PlannedMonth> {
  spec schedule = plan.schedule()
  claim result.size >= 12
    and every i, it in result { it.month == plan.next_month - 1 + i and it.follows(schedule) }

  spec end = plan.next_month - 1 + result.size
  claim every it in schedule.uses { it.month < end }
  claim every lot in schedule.lots { lot.used == lot.gift.quantity or lot.gift.use_by < end }

  (shelf, this_month) = (plan.schedule(), plan.next_month - 1)
  var last = this_month + 11
  for it in shelf.uses { last = max(last, it.month) }
  for lot in shelf.lots {
    if lot.used < lot.gift.quantity { last = max(last, lot.gift.use_by) }
  }

  List.filled_by(last - this_month + 1, i => planned_month(shelf, sources, this_month + i))
}

// Whether its gifts and purchases add up to its need, and what's thrown out is just the units that
// are left over at their date.
spec fn PlannedMonth.follows(self, schedule: Shelf) -> Bool {
  left_over = schedule.lots.sum(it => {
    if it.gift.use_by == @month { it.gift.quantity - it.used } else { 0 }
  })

  @need == schedule.good.need_in(@month)
    and @uses.sum(it => it.units) == used_in(schedule.uses, @month)
    and @uses.sum(it => it.units) + @to_buy == @need
    and @thrown_out.sum(it => it.units) == left_over
}

fn planned_month(shelf: Shelf, sources: [Source], month: Month) -> PlannedMonth {
  claim result.month == month and result.follows(shelf)

  var uses = List<Use>()
  for at, it in shelf.uses {
    invariant uses.sum(use => use.units) == used_in(shelf.uses[..at], month)

    if it.month == month { uses.push(it) }
  }

  uses.sort_by(it => (shelf.lots[it.lot].gift.use_by, it.lot))

  var thrown_out = List<Portion>()
  for i, lot in shelf.lots {
    if lot.gift.use_by == month and lot.used < lot.gift.quantity {
      thrown_out.push(Portion { source: sources[i], units: lot.gift.quantity - lot.used })
    }
  }

  need = shelf.good.need_in(month)
  PlannedMonth {
    month,
    need,
    uses: uses.map(it => Portion { source: sources[it.lot], units: it.units }),
    to_buy: need - shelf.units_used_in(month),
    thrown_out,
  }
}

// ## The download

pub fn as_sheet(db: State, user: User, now: Moment) -> csv.Writer {
  var sheet = csv.Writer.for_people(',', [:words, :general, :words, :general, :words, :words])
  sheet.write_row(["Good", "Month", "Action", "Quantity", "Unit", "Donor", "Use by"])
  for good in good_plans(db, user, now) {
    for planned in good.months {
      month = as_cell(planned.month)
      for it in planned.uses { sheet.write_row(gift_row(good, month, "use", it)) }
      if planned.to_buy > 0 {
        sheet.write_row([good.name, month, "buy", "{planned.to_buy}", good.unit, "", ""])
      }

      for it in planned.thrown_out { sheet.write_row(gift_row(good, month, "throw out", it)) }
    }
  }

  sheet
}

fn gift_row(good: GoodPlan, month: Str, action: Str, portion: Portion) -> List<Text> {
  Portion { source, units } = portion
  [good.name, month, action, "{units}", good.unit, source.donor, as_cell(source.use_by)]
}

fn as_cell(month: Month) -> Text { "{months.year(month)}-{months.in_year(month).zero_pad(2)}" }
