// What a donor does.
import calls { Edit, Seen }
import server/backend { Tx, User }
import server/private_rows { Private }
import ../share/months
import ./access
import ./moves { Standing }
import ./offer { Event, Offer, Terms }
import ./state { State }

export mutation make_offer(
  user: User,
  edit db: State,
  edit tx: Tx,
  good_id: Text,
  terms: Terms,
) -> Text {
  access.check_may_offer(db, user, good_id)
  id = tx.new_id()
  var made = Offer { good_id, terms }
  event = Event { move: :propose(terms), message: "", user_id: user.id, at: tx.now }
  made.apply(event, months.first_usable(tx.now), id)
  db.offers.insert(id, Private(user.id, made))
  id
}

export mutation revise(
  user: User,
  edit db: State,
  edit tx: Tx,
  id: Text,
  change: Edit<Terms>,
) -> Terms {
  found = access.offer_as(:donor, db, user, id)
  terms = change.over(found.offer.terms)

  // Saving the form as it was mustn't end a request for a smaller amount.
  if terms != found.offer.terms { moves.save(edit db, edit tx, found, :propose(terms)) }
  terms
}

// The number that's approved is the one that was on the donor's screen.
export mutation approve(user: User, edit db: State, edit tx: Tx, seen: Seen<Standing>) {
  moves.make(edit db, edit tx, user, seen, :approve(seen.value.quantity))
}

// Turns down a smaller amount, which puts the whole offer back before staff.
export mutation keep_whole(user: User, edit db: State, edit tx: Tx, seen: Seen<Standing>) {
  moves.make(edit db, edit tx, user, seen, :keep_whole)
}

export mutation withdraw(user: User, edit db: State, edit tx: Tx, seen: Seen<Standing>) {
  moves.make(edit db, edit tx, user, seen, :withdraw)
}
