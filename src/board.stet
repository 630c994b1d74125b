// The public side of the appeal, which anyone can read.
import server/backend { User }
import ../share/amounts { Prices }
import ./access
import ./state { State }

pub data Wanted {
  key id: Text,
  name: Text,
  unit: Text,
  description: Text,
  prices: Prices,
  monthly_use: Int,
  is_open: Bool,
}

export query goods(user: User?, db: State) -> List<Wanted> by anyone {
  access.listed_goods(db, user).map(((id, good)) => Wanted {
    id,
    name: good.name,
    unit: good.unit,
    description: good.description,
    prices: good.prices,
    monthly_use: good.monthly_use,
    is_open: good.is_open,
  })
}
