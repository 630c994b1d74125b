// The public side of the appeal, which anyone can read.
import server/backend { User }
import ./access
import ./goods { Details }
import ./state { State }

pub data Wanted { key id: Text, details: Details }

export query list(user: User?, db: State) -> List<Wanted> by anyone {
  access.listed_goods(db, user).map(((id, good)) => Wanted { id, details: Details.of(good) })
}
