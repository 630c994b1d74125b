// Generated histories of one good, to give both to the code and to the plain model.
import ../../share/months { Month }
import ../good { Good }
import ../plan { Gift }
import ./samples { gift_of, saved_rice }

pub const last_month = 30

pub type Few = Int where 1 <= it <= 12
pub type Several = Int where 1 <= it <= 40

// A gift of so many that keeps for so many months, a month passing, a new monthly use, or the clock
// being put back to an earlier month.
pub type Step = agree(Several, Few) | wait | set_use(Few) | put_back(Few)
pub type Steps = List<Step> where it.size <= 16

pub data History { good: Good, needs: List<Int>, gifts: List<Gift> = [], next_month: Month = 1 }

pub fn History.new(monthly_use: Few) -> History {
  History {
    good: Good { ..saved_rice(), monthly_use },
    needs: List.filled(last_month, Int(monthly_use)),
  }
}

pub fn History.take_step(edit self, step: Step) {
  match step {
    :agree(quantity, months) =>
      @gifts.push(gift_of(quantity, @next_month, @next_month + months - 1))
    :wait => @next_month += 1
    :put_back(month) => @next_month = min(@next_month, month)
    :set_use(new_use) => {
      if new_use == @good.monthly_use { return }  // Saving the listed figure again isn't a change.
      @good.set_monthly_use(new_use, from: @next_month)
      for month in @next_month..last_month { @needs[month] = new_use }
    }
  }
}

// The history as a plan knows it. Each gift's id is its place in the order of agreement.
pub fn history_of(monthly_use: Few, steps: Steps) -> History {
  var history = History(monthly_use)
  for step in steps { history.take_step(step) }
  for i, edit gift in history.gifts { gift.offer_id = "{i}" }

  // A monthly use that's for a later month doesn't count yet.
  known = history.needs[history.next_month]
  for month in history.next_month..last_month { history.needs[month] = known }
  history
}
