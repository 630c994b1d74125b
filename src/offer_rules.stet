// The part of `State.rules` that's about offers. These look only at a row before and after a
// change, and not at the move that was made, so they hold for any mutation that's added later.
//
// A new rule on edits goes in two places: in one of the sections below, which enforces it, and in
// `OfferEdit.is_allowed`, by which `stet prove` shows that no mutation breaks it. If it needs the
// Tx, as the rule on disabled donors does, the second place is `is_allowed_edit`.
import time
import server/private_rows { Private }
import server/saved_state { Tx }
import ../share/amounts { Money, Quantity }
import ../share/months
import ./access
import ./crediting
import ./offer { Offer }
import ./roles { Role }
import ./state { State }

pub fn check(before: State, after: State, edit tx: Tx) {
  check_new_offers(before, after, edit tx)
  check_who_edits(before, after, edit tx)
  check_what_changes(before, after, edit tx)
  check_agreements(before, after, edit tx)

  // Together, these rules give `crediting.earlier_gifts_keep_their_credit` what it needs.
  if not tx.skips_proof {
    proved require cancels_a_gift(before, after) or every good_id: Text {
      crediting.only_adds_gifts(before, after, good_id, months.first_usable(tx.now))
    }
  }
}

spec fn cancels_a_gift(before: State, after: State) -> Bool {
  any id: Text {
    before.offers.row(id) is some(was)
      and opened(was).status is not :fell_through
      and after.offers.row(id) is some(now)
      and opened(now).status is :fell_through
  }
}

// Whether a change edits just this offer, and as the rules allow. Proving that once, of the
// function that makes moves, keeps each mutation's proof short.
pub spec fn is_allowed_edit(before: State, after: State, tx: Tx, id: Str) -> Bool {
  previous = before.offers.row(id) else return false
  saved = after.offers.row(id) else return false
  change = OfferEdit.of(previous, saved, tx.user_id, tx.role, tx.now)
  after.offers.differs_only_at(before.offers, id)
    and saved.owner == previous.owner
    and change.is_allowed(before)
    and awaits_no_disabled_donor(saved, tx)
}

// Every rule on edits, in the order of the sections below.
pub spec fn OfferEdit.is_allowed(self, before: State) -> Bool {
  opaque

  is_by_right_side(self)
    and has_consent(self)
    and keeps_the_record(self)
    and may_change_terms(self, before)
    and keeps_cost_down(self)
    and is_in_time(self)
    and is_last_in_line(self, before)
    and keeps_its_value(self, before)
}

// ## Making an offer

fn check_new_offers(before: State, after: State, edit tx: Tx) {
  donor_owns_it = tx.keeps_rule(
    "an offer is made by its donor, and is never deleted",
    after.offers.all_changes(before.offers, (_, was, now) => stays_with_donor(was, now, after, tx)),
  )
  proved require donor_owns_it

  name_is_recorded = tx.keeps_rule(
    "a new offer records its good's name",
    all_new(before, after, made => made.offered_as == after.goods.get(made.good_id)?.name),
  )
  proved require name_is_recorded

  offers_are_limited = tx.keeps_rule(
    "a donor makes at most 100 offers in a day",
    all_new(before, after, made => is_within_daily_limit(made, after, tx)),
  )
  proved require offers_are_limited
}

fn stays_with_donor(
  old_row: Private<Offer>?,
  new_row: Private<Offer>?,
  after: State,
  tx: Tx,
) -> Bool {
  saved = new_row else return false
  if old_row is some(previous) { return saved.owner == previous.owner }
  made = opened(saved)
  saved.owner == tx.user_id and made.status is :waiting and after.goods.has(made.good_id)
}

// The limit is written out here, so that a slip in the code's constant can't raise it.
fn is_within_daily_limit(made: Offer, after: State, tx: Tx) -> Bool {
  made.history.first()?.at == tx.now and after.offers_made(tx.user_id, time.date(tx.now)) <= 100
}

// ## Who may make a move

fn check_who_edits(before: State, after: State, edit tx: Tx) {
  sides_keep_to_their_moves = tx.keeps_rule(
    "only staff ask or decline, and only the donor changes the terms",
    all_edits(before, after, tx, is_by_right_side),
  )
  proved require sides_keep_to_their_moves

  both_sides_consent =
    tx.keeps_rule("both sides consent to an agreement", all_edits(before, after, tx, has_consent))
  proved require both_sides_consent

  no_disabled_donor_is_asked = tx.keeps_rule(
    "a disabled donor is never asked for less",
    after.offers.all_changes(before.offers, (_, _, new_row) => {
      saved = new_row else return true
      awaits_no_disabled_donor(saved, tx)
    }),
  )
  proved require no_disabled_donor_is_asked
}

fn is_by_right_side(change: OfferEdit) -> Bool {
  if change.now.terms != change.was.terms {
    return change.by_donor and change.now.status is :waiting | :agreed(_)
  }

  match change.now.status {
    :waiting | :withdrawn => change.by_donor
    :asked(_) | :declined | :received(_) | :fell_through => change.by_staff
    :agreed(_) => change.by_staff or (change.by_donor and change.was.is_open())
  }
}

fn has_consent(change: OfferEdit) -> Bool {
  made = change.now.agreement() else return true
  if change.was.agreement() is not none { return true }
  is_accepted =
    change.by_staff and change.was.is_open() and made.quantity == change.was.terms.quantity
  is_approved = change.by_donor and change.was.status == :asked(made.quantity)
  if change.now.terms == change.was.terms { return is_accepted or is_approved }

  // A donor can change the terms as they approve, if the new ones are for just that number.
  is_approved and change.now.terms.quantity == made.quantity
}

// This is only asked of an offer that has changed, so a request that was already made can stand.
fn awaits_no_disabled_donor(saved: Private<Offer>, tx: Tx) -> Bool {
  opened(saved).status is not :asked(_) or tx.members.get(saved.owner)?.disabled != true
}

// ## What may change

fn check_what_changes(before: State, after: State, edit tx: Tx) {
  record_is_kept = tx.keeps_rule(
    "what was agreed or recorded never changes",
    all_edits(before, after, tx, keeps_the_record),
  )
  proved require record_is_kept

  changes_are_limited = tx.keeps_rule(
    "terms change at most 20 times, and not while their good is closed",
    all_edits(before, after, tx, change => may_change_terms(change, before)),
  )
  proved require changes_are_limited

  higher_cost_goes_to_staff = tx.keeps_rule(
    "a higher collection cost always goes back to staff",
    all_edits(before, after, tx, keeps_cost_down),
  )
  proved require higher_cost_goes_to_staff
}

fn keeps_the_record(change: OfferEdit) -> Bool {
  OfferEdit { was, now, .. } = change
  keeps_history =
    was.history.size <= now.history.size and now.history[..was.history.size] == was.history
  stays_settled = not now.is_open()
    and now.terms == was.terms
    and (now.agreement() == was.agreement() or now.status is :fell_through)
  keeps_good = now.good_id == was.good_id and now.offered_as == was.offered_as
  keeps_good and keeps_history and (was.is_open() or stays_settled)
}

// This limit is written out too.
fn may_change_terms(change: OfferEdit, before: State) -> Bool {
  OfferEdit { was, now, .. } = change
  if now.terms == was.terms { return true }
  before.goods.get(now.good_id)?.is_open == true and was.change_count() < now.change_count() <= 20
}

// A higher cost has to wait for staff, so it can't be what's agreed, or what a request stands on.
fn keeps_cost_down(change: OfferEdit) -> Bool {
  change.now.terms.collection_cost <= change.was.terms.collection_cost
    or change.now.status is :waiting
}

// ## What may be agreed

fn check_agreements(before: State, after: State, edit tx: Tx) {
  agreed_in_time = tx.keeps_rule(
    "nothing is agreed once it's too late to use",
    all_edits(before, after, tx, is_in_time),
  )
  proved require agreed_in_time

  agreed_in_order = tx.keeps_rule(
    "a new agreement sorts after its good's earlier ones",
    all_edits(before, after, tx, change => is_last_in_line(change, before)),
  )
  proved require agreed_in_order

  approval_saves_enough = tx.keeps_rule(
    "an approval never saves less than it did when staff last asked",
    all_edits(before, after, tx, change => keeps_its_value(change, before)),
  )
  proved require approval_saves_enough
}

fn is_in_time(change: OfferEdit) -> Bool {
  made = change.now.agreement() else return true
  if change.was.agreement() is not none { return true }

  // A later date doesn't revive a request that has lapsed.
  use_by = min(change.was.terms.use_by, change.now.terms.use_by)
  made.first_month == months.first_usable(change.at) and made.first_month <= use_by
}

fn is_last_in_line(change: OfferEdit, before: State) -> Bool {
  made = change.now.agreement() else return true
  if change.was.agreement() is not none { return true }
  sorts_last(before, change.now.good_id, made.sequence)
}

fn sorts_last(db: State, good_id: Str, sequence: Str) -> Bool {
  claim result == crediting.is_after_all(db, good_id, sequence)

  access.agreed_gifts(db, good_id).all(earlier => earlier.sequence < sequence)
}

// Each request records what it would save, and an approval has to save at least that.
fn keeps_its_value(change: OfferEdit, before: State) -> Bool {
  OfferEdit { was, now, .. } = change
  if now.status is :asked(fewer) {
    return saving_next(change, fewer, before) == now.asked_saving
  }

  made = now.agreement() else return true
  if was.agreement() is not none or change.by_staff { return true }
  saving_next(change, made.quantity, before) is some(saving) and saving >= was.asked_saving
}

fn saving_next(change: OfferEdit, quantity: Quantity, before: State) -> Money? {
  plan = access.plan(before, change.now.good_id, change.at) catch _ { return none }
  plan.saving_for(change.now.terms, quantity)
}

// ## Finding what changed

// A change to an offer that was already there. A donor who has joined the staff isn't `by_staff`.
pub data OfferEdit { was: Offer, now: Offer, by_donor: Bool, by_staff: Bool, at: Moment }

fn OfferEdit.of(
  was: Private<Offer>,
  now: Private<Offer>,
  user_id: Str,
  role: Int,
  at: Moment,
) -> OfferEdit {
  by_donor = was.owner == user_id
  by_staff = not by_donor and role >= Role.staff.rank()
  OfferEdit { was: opened(was), now: opened(now), by_donor, by_staff, at }
}

fn all_new(before: State, after: State, is_allowed: fn(Offer) -> Bool) -> Bool {
  after.offers.all_changes(before.offers, (_, old_row, new_row) => {
    saved = new_row else return true
    old_row is not none or is_allowed(opened(saved))
  })
}

fn all_edits(before: State, after: State, tx: Tx, is_allowed: fn(OfferEdit) -> Bool) -> Bool {
  after.offers.all_changes(before.offers, (_, old_row, new_row) => {
    previous = old_row else return true
    saved = new_row else return true
    is_allowed(OfferEdit.of(previous, saved, tx.user_id, tx.role, tx.now))
  })
}

fn opened(stored: Private<Offer>) -> Offer {
  stored.read(private_rows.read_as(stored.owner)) else panic("its owner can read it")
}
