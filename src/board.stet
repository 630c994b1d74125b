// The public side of the appeal, which anyone can read. It has totals, but never a single offer.
import server/backend { Now, User }
import ../share/amounts { Money }
import ../share/outlook { MonthNeed }
import ./access
import ./goods { Details }
import ./state { State }

// The outlook begins with next month.
pub data Wanted { key id: Text, details: Details, outlook: List<MonthNeed> }

// The totals include goods that have been closed.
pub data Board { goods: List<Wanted> = [], saving: Money = 0, gift_count: Int = 0 }

export query overview(user: User?, db: State, now: Now) -> Board by anyone {
  var board = Board {}
  for id, plan in access.plans(db, now) {
    board.saving += plan.credits.sum(it => it.estimate.saving)
    board.gift_count += plan.credits.size
    if access.is_listed_for(user, plan.good) {
      outlook = plan.outlook(plan.next_month, 12)
      board.goods.push(Wanted { id, details: Details.of(plan.good), outlook })
    }
  }

  board
}

export query wanted(_: User?, db: State, now: Now, id: Text) -> Wanted by anyone {
  plan = access.plan(db, id, now)
  Wanted { id, details: Details.of(plan.good), outlook: plan.whole_outlook() }
}
