// Who may see and do what. Queries and mutations get their rows from these functions, and don't
// test the user themselves.
import calls
import server/backend { User }
import ./good { Good }
import ./roles { Role }
import ./state { State }

pub fn is_staff(user: User) -> Bool { user.role >= Role.staff.rank() }

// The goods on someone's board, with their ids. Only staff are shown the closed ones.
pub fn listed_goods(db: State, user: User?) -> List<(Text, Good)> {
  sees_closed = user is some(member) and is_staff(member)
  db.goods.all().to_list().filter(((_, good)) => good.is_open or sees_closed)
}

// Anyone may read a good, even a closed one, since their offer may be for it.
pub fn good(db: State, id: Str) -> Good {
  db.goods.get(id) else fail calls.not_found("That isn't on the board.")
}
