// The one way in which a saved offer changes.
import calls { Seen }
import server/backend { Tx, User }
import server/private_rows { Private }
import ../share/amounts { Quantity }
import ../share/months
import ../share/valuation { Estimate }
import ./access { Found }
import ./appraisal
import ./crediting
import ./good { Note }
import ./offer { Event, Move, Offer, Terms }
import ./offer_mail
import ./offer_rules { OfferEdit }
import ./plan { Gift, Plan }
import ./state { State }

// All that someone's decision on an offer depends on. The page sends it back, so that nobody acts
// on a screen that's out of date. Only staff have a `value`, since it isn't what a donor agrees to.
pub data Standing { id: Text, revision: Int, quantity: Quantity, value: Estimate? }

pub fn standing(found: Found, plan: Plan) -> Standing {
  Found { id, offer, party, .. } = found
  whole = Gift.of(id, offer.terms, offer.terms.quantity, plan.next_month)
  value = if party is :staff and offer.is_open() {
    some(plan.credit_for(whole).estimate)
  } else {
    none
  }

  Standing { id, revision: offer.history.size, quantity: appraisal.quantity(offer), value }
}

// Makes a move, if the offer still stands as the user saw it.
pub fn make(
  edit db: State,
  edit tx: Tx,
  user: User,
  seen: Seen<Standing>,
  move: Move,
  message: Note = "",
) {
  // The rules go by `tx`, and a proof can't tell that a `User.of_staff` is the same person.
  require user.id == tx.user_id and user.role == tx.role
  claim if succeeds { offer_rules.is_allowed_edit(old db, db, tx, seen.value.id) }
  claim identical(db.goods, old db.goods)

  found = access.offer_as(move.party(), db, user, seen.value.id)
  check_as_seen(db, found, seen, tx.now)
  save(edit db, edit tx, found, move, message)
}

fn check_as_seen(db: State, found: Found, seen: Seen<Standing>, now: Moment) {
  current = standing(found, access.plan(db, found.offer.good_id, now))
  seen.check_unchanged(
    current,
    if seen.value.revision == current.revision {
      "What this offer would save has changed since you saw it. Check the new figures, and decide again."
    } else {
      "This offer has changed since you saw it. Check how it stands now, and decide again."
    },
  )
}

pub fn save(edit db: State, edit tx: Tx, found: Found, move: Move, message: Note = "") {
  spec may_move = found.is_for(old db, old tx.user_id, old tx.role) and found.party == move.party()
  claim if succeeds and may_move { offer_rules.is_allowed_edit(old db, db, tx, found.id) }
  claim if succeeds and move is :propose(_) {
    found.offer.is_open() and crediting.saved_offer(db, found.id)?.status == :waiting
  }

  if move is :ask(_) and tx.members.get(found.donor_id)?.disabled == true {
    fail calls.invalid(
      "This donor is disabled, so they couldn't sign in to approve a smaller amount."
    )
  }

  event = Event { move, message, user_id: tx.user_id, at: tx.now }
  moved = after_event(db, found.offer, event, tx.new_id())
  db.offers.put(found.id, Private(found.donor_id, moved))
  offer_mail.queue(edit tx, found, access.good(db, moved.good_id), move, message)
}

// Whether a change to these terms is the donor's approval.
pub fn is_approval(db: State, was: Offer, terms: Terms, now: Moment) -> Bool {
  first_month = months.first_usable(now)
  is_good_open = access.good(db, was.good_id).is_open
  asked = was.request_for_change(first_month, is_good_open) else return false
  effect = asked.effect_of(terms.quantity, terms.use_by, terms.collection_cost, first_month, () => {
    plan = access.plan(db, was.good_id, now) catch _ { panic("a good is never deleted") }
    plan.saving_for(terms, terms.quantity)
  })

  effect is :approves
}

// Makes two moves as one, if the offer still stands as its donor saw it: a change of terms, and
// then the approval of their quantity.
pub fn change_and_approve(
  edit db: State,
  edit tx: Tx,
  found: Found,
  seen: Seen<Standing>,
  terms: Terms,
) {
  spec may_move = found.is_for(old db, old tx.user_id, old tx.role) and found.party is :donor
  claim if succeeds and may_move { offer_rules.is_allowed_edit(old db, db, tx, found.id) }
  claim identical(db.goods, old db.goods)
  claim if succeeds {
    crediting.saved_offer(db, found.id) is some(now)
      and now.is_changed_and_approved(found.offer, terms, old tx.user_id)
  }

  check_as_seen(db, found, seen, tx.now)
  change = Event { move: :propose(terms), message: "", user_id: tx.user_id, at: tx.now }
  approved = after_approving_change(db, found.offer, change, tx.new_id())
  db.offers.put(found.id, Private(found.donor_id, approved))
}

fn after_approving_change(db: State, was: Offer, change: Event, new_id: Str) -> Offer {
  require change.move is :propose(_)
  claim if succeeds {
    OfferEdit { was, now: result, by_donor: true, by_staff: false, at: change.at }.is_allowed(db)
  }

  claim if succeeds and change.move is :propose(terms) {
    result.is_changed_and_approved(was, terms, change.user_id)
  }

  changed = after_event(db, was, change, new_id)
  if not is_approval(db, was, changed.terms, change.at) {
    fail calls.invalid(
      "This can no longer be agreed at once. If you save it again, staff will decide on it."
    )
  }

  // Unlike any other change, this one leaves the request standing.
  still_asked = Offer { ..changed, status: was.status }
  after_event(db, still_asked, Event { ..change, move: :approve(changed.terms.quantity) }, new_id)
}

fn after_event(db: State, was: Offer, event: Event, new_id: Str) -> Offer {
  spec by_donor = event.move.party() is :donor
  claim if succeeds {
    OfferEdit { was, now: result, by_donor, by_staff: not by_donor, at: event.at }.is_allowed(db)
  }

  claim if succeeds { result.history == was.history + [event] }
  claim if succeeds and result.status is :asked(_) { event.move is :ask(_) }
  claim if succeeds and event.move is :propose(terms) {
    was.is_open()
      and result.status is :waiting
      and result.terms == terms
      and result.asked_saving == was.asked_saving
  }

  claim if succeeds and event.move is :approve(quantity) {
    result.terms == was.terms and result.status is :agreed(made) and made.quantity == quantity
  }

  if event.move is :propose(_) and was.is_open() and not access.good(db, was.good_id).is_open {
    fail calls.invalid("We're no longer taking offers of this, so your offer can't be changed.")
  }

  first_month = months.first_usable(event.at)
  saving = if event.move is :ask(quantity) | :approve(quantity) {
    some(access.plan(db, was.good_id, event.at).saving_for(was.terms, quantity))
  } else {
    none
  }

  var moved = copy was
  moved.apply(event, first_month, next_sequence(db, was.good_id, new_id), saving)
  moved
}

// A new id sorts after this store's earlier ones, but a proof starts from any saved rows at all. So
// if one of those isn't earlier, this goes just past it.
fn next_sequence(db: State, good_id: Str, new_id: Str) -> Text {
  claim crediting.is_after_all(db, good_id, result)

  var sequence = Text(new_id)
  for earlier in access.agreed_gifts(db, good_id) {
    if earlier.sequence >= sequence { sequence = earlier.sequence + "0" }
  }

  sequence
}
