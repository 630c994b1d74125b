// A business's offer of stock, and the moves that take it to an agreement or a refusal.
import calls
import ../share/amounts { Cost, Money, Quantity }
import ../share/months { Month }
import ../share/request { Request }
import ./good { GoodName, Note }

// These keep one account from swamping the appeal.
pub const max_offers_a_day = 100
pub const max_changes = 20

pub data Terms { quantity: Quantity, use_by: Month, collection_cost: Cost = 0, note: Note = "" }

// Agreements sort by `sequence` in the order that they were made.
pub data Agreement { quantity: Quantity, first_month: Month, sequence: Text }

pub type Status =
  | waiting
  | asked(Quantity)
  | agreed(Agreement)
  | received(Agreement)
  | declined
  | withdrawn
  | fell_through

pub type Party = donor | staff

pub type Move =
  | propose(Terms)
  | withdraw
  | approve(Quantity)
  | keep_whole
  | accept
  | ask(Quantity)
  | decline
  | receive
  | undo_receipt
  | cancel

pub data Event { move: Move, message: Note, user_id: Text, at: Moment }

pub data Offer {
  good_id: Text,
  terms: Terms,
  status: Status = :waiting,
  history: List<Event> = [],

  // What the amount would have saved when staff last asked for less. A request that was saved
  // without this counts as asked at $0.
  asked_saving: Money = 0,

  // The good's name when the offer was made. Offers that were saved without it have none.
  offered_as: GoodName? = none,
}

pub fn Offer.is_open(self) -> Bool { @status is :waiting | :asked(_) }

pub fn Offer.has_lapsed(self, first_month: Month) -> Bool {
  @is_open() and @terms.use_by < first_month
}

// The first terms aren't a change.
pub fn Offer.change_count(self) -> Int { @history.count(it => it.move is :propose(_)) - 1 }

pub fn Offer.agreement(self) -> Agreement? {
  match @status {
    :agreed(agreement) | :received(agreement) => agreement
    else => none
  }
}

// The request that a change could approve, even if it's on hold. There's none once the offer has
// lapsed, or while its terms can't change.
pub fn Offer.request_for_change(self, first_month: Month, is_good_open: Bool) -> Request? {
  :asked(quantity) = @status else return none
  if @has_lapsed(first_month) or not is_good_open or @change_count() >= max_changes { return none }
  Request { quantity, collection_cost: @terms.collection_cost, saving: @asked_saving }
}

// Whether this is what `was` becomes when its donor changes it to `terms` and so approves it.
pub spec fn Offer.is_changed_and_approved(self, was: Offer, terms: Terms, donor_id: Str) -> Bool {
  count = was.history.size
  was.status == :asked(terms.quantity)
    and @terms == terms
    and @status is :agreed(made)
    and made.quantity == terms.quantity
    and @history.size == count + 2
    and @history[count].move == :propose(terms)
    and @history[count + 1].move == :approve(terms.quantity)
    and @history[count].user_id == donor_id
    and @history[count + 1].user_id == donor_id
}

pub fn Move.party(self) -> Party {
  match self {
    :propose(_) | :withdraw | :approve(_) | :keep_whole => :donor
    :accept | :ask(_) | :decline | :receive | :undo_receipt | :cancel => :staff
  }
}

// Whether the donor is mailed about it.
pub fn Move.is_news(self) -> Bool { self is :accept | :ask(_) | :decline | :cancel }

// ## Making a move

// What a move depends on, apart from the offer and what it would save.
pub data Facts {
  first_month: Month,  // the first in which a gift that's agreed now could be used
  sequence: Text,      // if the move makes an agreement, this sorts after every earlier one's
  is_good_open: Bool,
  is_donor_disabled: Bool,
}

// Makes a move, unless `check_move` refuses it. `saving_of` gives what so many would save on some
// terms, if they were agreed now. That's slow, so it's only called for a move that depends on it.
pub fn Offer.apply(edit self, event: Event, facts: Facts, saving_of: fn(Terms, Quantity) -> Money) {
  // The donor can approve exactly the number that's being asked for, unless the offer has lapsed or
  // the request is on hold.
  claim if event.move is :approve(approved) {
    succeeds
      == (old @status == :asked(approved)
        and facts.first_month <= old @terms.use_by
        and saving_of(old @terms, approved) >= old @asked_saving)
  }

  // Each request sets the saving afresh, and nothing else changes it.
  claim if succeeds and event.move is :ask(fewer) {
    @asked_saving == saving_of(@terms, fewer)
  } else {
    @asked_saving == old @asked_saving
  }

  claim if succeeds and event.move is :approve(approved) { @agreement()?.quantity == approved }

  // Nobody is ever held to a number that they didn't give.
  claim if succeeds and old @agreement() is none and @agreement() is some(made) {
    event.move == :approve(made.quantity) or made.quantity == old @terms.quantity
  }

  // An open offer can be accepted until it lapses.
  claim if event.move is :accept {
    succeeds == (old @status is :waiting | :asked(_) and facts.first_month <= old @terms.use_by)
  }

  // Accepting an offer takes all of it, and no move by staff changes its terms.
  claim if succeeds and event.move is :accept {
    @status is :agreed(whole) and whole.quantity == old @terms.quantity
  }

  claim if event.move.party() is :staff { identical(@terms, old @terms) }

  // Only accepting or approving makes an agreement.
  claim if succeeds and @status is :agreed(_) | :received(_) {
    event.move is :accept | :approve(_) or old @status is :agreed(_) | :received(_)
  }

  // The other moves do what they say.
  claim if succeeds {
    match event.move {
      :propose(terms) => @status is :waiting and @terms == terms
      :ask(fewer) => @status == :asked(fewer) and fewer < @terms.quantity
      :keep_whole => @status is :waiting and @terms == old @terms
      :withdraw => @status is :withdrawn
      :decline => @status is :declined
      :cancel => @status is :fell_through
      :receive => @status is :received(gift) and old @status == :agreed(gift)
      :undo_receipt => @status is :agreed(gift) and old @status == :received(gift)
      :accept | :approve(_) => @status is :agreed(_)
    }
  }

  // Either side can walk away from an open offer, even one that has lapsed.
  claim if event.move is :withdraw | :decline { succeeds == (old @status is :waiting | :asked(_)) }

  // Each move is added to the history.
  claim if succeeds { @history == old @history + [event] }

  @check_move(event.move, facts, is_approving: false, saving_of)
  if event.move is :propose(terms) { @terms = terms }
  if event.move is :ask(quantity) { @asked_saving = saving_of(@terms, quantity) }
  @status = match event.move {
    :propose(_) | :keep_whole => :waiting
    :ask(quantity) => :asked(quantity)
    :accept => agreed_now(@terms.quantity, facts)
    :approve(quantity) => agreed_now(quantity, facts)
    :receive => :received(@agreement() else panic("only an agreed gift can arrive"))
    :undo_receipt => :agreed(@agreement() else panic("only an agreed gift has arrived"))
    :decline => :declined
    :withdraw => :withdrawn
    :cancel => :fell_through
  }

  @history.push(event)
}

// Changes the terms and agrees the gift on them, unless `check_move` refuses that. The history gets
// the change and then the approval.
pub fn Offer.change_and_approve(
  edit self,
  change: Event,
  facts: Facts,
  saving_of: fn(Terms, Quantity) -> Money,
) {
  :propose(terms) = change.move else panic("only a change of terms can approve")
  @check_move(change.move, facts, is_approving: true, saving_of)
  @terms = terms
  @status = agreed_now(terms.quantity, facts)
  @history.push(change)
  @history.push(Event { ..change, move: :approve(terms.quantity) })
}

fn agreed_now(quantity: Quantity, facts: Facts) -> Status {
  :agreed(Agreement { quantity, first_month: facts.first_month, sequence: facts.sequence })
}

// ## Refusing a move

// Every reason for refusing a move. The first that applies is the one that's given. `is_approving`
// is whether the donor was told that their change of terms would approve a request.
fn Offer.check_move(
  self,
  move: Move,
  facts: Facts,
  is_approving: Bool,
  saving_of: fn(Terms, Quantity) -> Money,
) {
  reason: Text = match move {
    :ask(_) if facts.is_donor_disabled =>
      "This donor is disabled, so they couldn't sign in to approve a smaller amount."
    _ if not can_follow(@status, move) => why_not(@status)
    :accept | :ask(_) | :approve(_) if @has_lapsed(facts.first_month) =>
      "This offer has lapsed, since it's too late to use any of it by its date."

    :ask(quantity) if quantity >= @terms.quantity =>
      "Ask for fewer than the {@terms.quantity.with_commas()} on offer."

    :approve(quantity) if @status != :asked(quantity) =>
      "That isn't the amount that staff are asking for."
    :approve(quantity) if saving_of(@terms, quantity) < @asked_saving =>
      "Our needs have changed, so staff will look at your offer again."

    :propose(_) if not facts.is_good_open =>
      "We're no longer taking offers of this, so your offer can't be changed."
    :propose(_) if @change_count() >= max_changes =>
      "An offer can be changed at most {max_changes} times, so this one can't be changed again."
    :propose(terms) if not months.is_in_horizon(terms.use_by, facts.first_month) =>
      "Choose a use-by month from next month to five years ahead."

    // A button that's out of date mustn't agree a gift, or end a request that both sides want.
    :propose(terms) if is_approving and not @is_approved_by(terms, facts, saving_of) =>
      "This can no longer be agreed at once. If you save it again, staff will decide on it."
    :propose(terms) if not is_approving and @is_approved_by(terms, facts, saving_of) => "That's the amount that we're now asking for, so saving it would approve it. Check the form, and press again."

    else => return
  }

  fail calls.invalid(reason)
}

fn Offer.is_approved_by(
  self,
  terms: Terms,
  facts: Facts,
  saving_of: fn(Terms, Quantity) -> Money,
) -> Bool {
  asked = @request_for_change(facts.first_month, facts.is_good_open) else return false
  Terms { quantity, use_by, collection_cost, .. } = terms
  effect = asked.effect_of(quantity, use_by, collection_cost, facts.first_month, () => {
    saving_of(terms, quantity)
  })

  effect is :approves
}

table can_follow(status: Status, move: Move) -> Bool {
  :waiting or :asked(_) | :propose(_) or :withdraw       => true
  :waiting or :asked(_) | :accept or :ask(_) or :decline => true
  :asked(_)             | :approve(_) or :keep_whole     => true
  :agreed(_)            | :receive or :cancel            => true
  :received(_)          | :undo_receipt                  => true
  _                     | _                              => false
}

table why_not(status: Status) -> Str {
  :waiting      => "This offer is waiting for staff to decide."
  :asked(_)     => "This offer is waiting for the donor's answer."
  :agreed(_)    => "This gift has already been agreed."
  :received(_)  => "This gift has already arrived."
  :declined     => "This offer has been declined."
  :withdrawn    => "This offer has been withdrawn."
  :fell_through => "This gift has fallen through."
}
