// How a saved offer changes. A mutation finds the offer, checks that the person's screen is up to
// date, and then calls `save`, which is the only function that stores the change. The reasons for
// refusing the move itself come after those checks, and `Offer.check_move` lists them in order.
import calls { Seen }
import server/backend { Tx, User }
import server/private_rows { Private }
import ../share/amounts { Money, Quantity }
import ../share/months
import ../share/valuation { Estimate }
import ./access { Found }
import ./appraisal
import ./crediting
import ./good { Note }
import ./offer { Event, Facts, Move, Offer, Terms }
import ./offer_mail
import ./offer_rules { OfferEdit }
import ./plan { Gift, Plan }
import ./state { State }

// All that someone's decision on an offer depends on. The page sends it back, so that nobody acts
// on a screen that's out of date. Only staff have a `value`, since it isn't what a donor agrees to.
pub data Standing { id: Text, revision: Int, quantity: Quantity, value: Estimate? }

pub fn standing(found: Found, plan: Plan) -> Standing {
  Found { id, offer, party, .. } = found
  whole = Gift.of(id, offer.terms, offer.terms.quantity, plan.next_month)
  value = if party is :staff and offer.is_open() {
    some(plan.credit_for(whole).estimate)
  } else {
    none
  }

  Standing { id, revision: offer.history.size, quantity: appraisal.quantity(offer), value }
}

// Makes a move, if the offer still stands as the user saw it.
pub fn make(
  edit db: State,
  edit tx: Tx,
  user: User,
  seen: Seen<Standing>,
  move: Move,
  message: Note = "",
) {
  // The rules go by `tx`, and a proof can't tell that a `User.of_staff` is the same person.
  require user.id == tx.user_id and user.role == tx.role
  claim if succeeds { offer_rules.is_allowed_edit(old db, db, tx, seen.value.id) }
  claim identical(db.goods, old db.goods)

  found = access.offer_as(move.party(), db, user, seen.value.id)
  check_as_seen(db, found, seen, tx.now)
  save(edit db, edit tx, found, move, message)
}

pub fn check_as_seen(db: State, found: Found, seen: Seen<Standing>, now: Moment) {
  current = standing(found, access.plan(db, found.offer.good_id, now))
  seen.check_unchanged(
    current,
    if seen.value.revision == current.revision {
      "What this offer would save has changed since you saw it. Check the new figures, and decide again."
    } else {
      "This offer has changed since you saw it. Check how it stands now, and decide again."
    },
  )
}

// `is_approving` makes a change of terms the donor's approval too.
pub fn save(
  edit db: State,
  edit tx: Tx,
  found: Found,
  move: Move,
  message: Note = "",
  is_approving: Bool = false,
) {
  spec may_move = found.is_for(old db, old tx.user_id, old tx.role) and found.party == move.party()
  claim if succeeds and may_move { offer_rules.is_allowed_edit(old db, db, tx, found.id) }
  claim identical(db.goods, old db.goods)
  claim if succeeds and move is :propose(terms) {
    found.offer.is_open()
      and crediting.saved_offer(db, found.id) is some(now)
      and if is_approving {
        now.is_changed_and_approved(found.offer, terms, old tx.user_id)
      } else {
        now.status is :waiting
      }
  }

  event = Event { move, message, user_id: tx.user_id, at: tx.now }
  is_donor_disabled = tx.members.get(found.donor_id)?.disabled == true
  moved = after_event(db, found.offer, event, is_approving, is_donor_disabled, tx.new_id())
  db.offers.put(found.id, Private(found.donor_id, moved))
  offer_mail.queue(edit tx, found, access.good(db, moved.good_id), move, message)
}

// Returns the offer as the move leaves it, or fails with the reason for refusing that.
fn after_event(
  db: State,
  was: Offer,
  event: Event,
  is_approving: Bool,
  is_donor_disabled: Bool,
  new_id: Str,
) -> Offer {
  spec by_donor = event.move.party() is :donor
  claim if succeeds {
    OfferEdit { was, now: result, by_donor, by_staff: not by_donor, at: event.at }.is_allowed(db)
  }

  claim if succeeds and not is_approving { result.history == was.history + [event] }
  claim if succeeds and result.status is :asked(_) {
    event.move is :ask(_) and not is_donor_disabled
  }

  claim if succeeds and event.move is :propose(terms) {
    was.is_open()
      and result.asked_saving == was.asked_saving
      and if is_approving {
        result.is_changed_and_approved(was, terms, event.user_id)
      } else {
        result.status is :waiting and result.terms == terms
      }
  }

  claim if succeeds and event.move is :approve(quantity) {
    result.terms == was.terms and result.status is :agreed(made) and made.quantity == quantity
  }

  // Finding a place in line reads all of the good's gifts, and only an agreement needs one.
  would_agree = is_approving or event.move is :accept | :approve(_)
  facts = Facts {
    first_month: months.first_usable(event.at),
    sequence: if would_agree { next_sequence(db, was.good_id, new_id) } else { "" },
    is_good_open: access.good(db, was.good_id).is_open,
    is_donor_disabled,
  }

  var moved = copy was
  if is_approving {
    moved.change_and_approve(
      event,
      facts,
      (terms, units) => saving(db, was, terms, units, event.at),
    )
  } else {
    moved.apply(event, facts, (terms, units) => saving(db, was, terms, units, event.at))
  }

  moved
}

fn saving(db: State, offer: Offer, terms: Terms, quantity: Quantity, now: Moment) -> Money {
  plan = access.plan(db, offer.good_id, now) catch _ { panic("a good is never deleted") }
  plan.saving_for(terms, quantity)
}

// A new id sorts after this store's earlier ones, but a proof starts from any saved rows at all. So
// if one of those isn't earlier, this goes just past it.
fn next_sequence(db: State, good_id: Str, new_id: Str) -> Text {
  claim crediting.is_after_all(db, good_id, result)

  var sequence = Text(new_id)
  for earlier in access.agreed_gifts(db, good_id) {
    if earlier.sequence >= sequence { sequence = earlier.sequence + "0" }
  }

  sequence
}
