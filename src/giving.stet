// What a donor does.
import server/backend { Tx, User }
import server/private_rows { Private }
import ../share/months
import ./access
import ./offer { Event, Offer, Terms }
import ./state { State }

export mutation make_offer(
  user: User,
  edit db: State,
  edit tx: Tx,
  good_id: Text,
  terms: Terms,
) -> Text {
  access.check_may_offer(db, user, good_id)
  id = tx.new_id()
  var made = Offer { good_id, terms }
  event = Event { move: :propose(terms), message: "", user_id: user.id, at: tx.now }
  made.apply(event, months.first_usable(tx.now), id)
  db.offers.insert(id, Private(user.id, made))
  id
}
