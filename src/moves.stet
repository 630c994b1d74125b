// The one way in which a saved offer changes.
import calls { Seen }
import server/backend { Tx, User }
import server/private_rows { Private }
import ../share/amounts { Quantity }
import ../share/months { Month }
import ../share/valuation { Estimate }
import ./access { Found }
import ./appraisal
import ./good { Note }
import ./offer { Event, Move }
import ./offer_mail
import ./plan { Gift, Plan }
import ./state { State }

// All that someone's decision on an offer depends on. The page sends it back, so that nobody acts
// on a screen that's out of date. Only staff have a `value`, since it isn't what a donor agrees to.
pub data Standing { id: Text, revision: Int, quantity: Quantity, value: Estimate? }

pub fn standing(found: Found, plan: Plan, first_month: Month) -> Standing {
  Found { id, offer, party, .. } = found
  whole = Gift.of(id, offer.terms, offer.terms.quantity, first_month)
  value = if party is :staff and offer.is_open() {
    some(plan.credit_for(whole).estimate)
  } else {
    none
  }

  Standing { id, revision: offer.history.size, quantity: appraisal.quantity(offer), value }
}

// Makes a move, if the offer still stands as the user saw it.
pub fn make(
  edit db: State,
  edit tx: Tx,
  user: User,
  seen: Seen<Standing>,
  move: Move,
  message: Note = "",
) {
  // The rules go by `tx`, and a proof can't tell that a `User.of_staff` is the same person.
  require user.id == tx.user_id and user.role == tx.role

  found = access.offer_as(move.party(), db, user, seen.value.id)
  current = standing(found, access.plan(db, found.offer.good_id), months.first_usable(tx.now))
  seen.check_unchanged(
    current,
    if seen.value.revision == current.revision {
      "What this offer would save has changed since you saw it. Check the new figures, and decide again."
    } else {
      "This offer has changed since you saw it. Check how it stands now, and decide again."
    },
  )

  save(edit db, edit tx, found, move, message)
}

pub fn save(edit db: State, edit tx: Tx, found: Found, move: Move, message: Note = "") {
  var moved = copy found.offer
  event = Event { move, message, user_id: tx.user_id, at: tx.now }
  moved.apply(event, months.first_usable(tx.now), tx.new_id())
  db.offers.put(found.id, Private(found.donor_id, moved))
  offer_mail.queue(edit tx, found, access.good(db, moved.good_id), move, message)
}
