// A business's offer of stock, and the moves that take it to an agreement or a refusal.
import calls
import ../share/amounts { Cost, Money, Quantity }
import ../share/months { Month }
import ../share/request { Request }
import ./good { GoodName, Note }

// These keep one account from swamping the appeal.
pub const max_offers_a_day = 100
pub const max_changes = 20

pub data Terms { quantity: Quantity, use_by: Month, collection_cost: Cost = 0, note: Note = "" }

// Agreements sort by `sequence` in the order that they were made.
pub data Agreement { quantity: Quantity, first_month: Month, sequence: Text }

pub type Status =
  | waiting
  | asked(Quantity)
  | agreed(Agreement)
  | received(Agreement)
  | declined
  | withdrawn
  | fell_through

pub type Party = donor | staff

pub type Move =
  | propose(Terms)
  | withdraw
  | approve(Quantity)
  | keep_whole
  | accept
  | ask(Quantity)
  | decline
  | receive
  | undo_receipt
  | cancel

pub data Event { move: Move, message: Note, user_id: Text, at: Moment }

pub data Offer {
  good_id: Text,
  terms: Terms,
  status: Status = :waiting,
  history: List<Event> = [],

  // What the amount would have saved when staff last asked for less. A request that was saved
  // without this counts as asked at $0.
  asked_saving: Money = 0,

  // The good's name when the offer was made. Offers that were saved without it have none.
  offered_as: GoodName? = none,
}

pub fn Offer.is_open(self) -> Bool { @status is :waiting | :asked(_) }

pub fn Offer.has_lapsed(self, first_month: Month) -> Bool {
  @is_open() and @terms.use_by < first_month
}

// The first terms aren't a change.
pub fn Offer.change_count(self) -> Int { @history.count(it => it.move is :propose(_)) - 1 }

pub fn Offer.agreement(self) -> Agreement? {
  match @status {
    :agreed(agreement) | :received(agreement) => agreement
    else => none
  }
}

// The request that a change could approve, even if it's on hold. There's none once the offer has
// lapsed, or while its terms can't change.
pub fn Offer.request_for_change(self, first_month: Month, is_good_open: Bool) -> Request? {
  :asked(quantity) = @status else return none
  if @has_lapsed(first_month) or not is_good_open or @change_count() >= max_changes { return none }
  Request { quantity, collection_cost: @terms.collection_cost, saving: @asked_saving }
}

// Whether this is what `was` becomes when its donor changes it to `terms` and so approves it.
pub spec fn Offer.is_changed_and_approved(self, was: Offer, terms: Terms, donor_id: Str) -> Bool {
  count = was.history.size
  was.status == :asked(terms.quantity)
    and @terms == terms
    and @status is :agreed(made)
    and made.quantity == terms.quantity
    and @history.size == count + 2
    and @history[count].move == :propose(terms)
    and @history[count + 1].move == :approve(terms.quantity)
    and @history[count].user_id == donor_id
    and @history[count + 1].user_id == donor_id
}

pub fn Move.party(self) -> Party {
  match self {
    :propose(_) | :withdraw | :approve(_) | :keep_whole => :donor
    :accept | :ask(_) | :decline | :receive | :undo_receipt | :cancel => :staff
  }
}

// Whether the donor is mailed about it.
pub fn Move.is_news(self) -> Bool { self is :accept | :ask(_) | :decline | :cancel }

table can_follow(status: Status, move: Move) -> Bool {
  :waiting or :asked(_) | :propose(_) or :withdraw       => true
  :waiting or :asked(_) | :accept or :ask(_) or :decline => true
  :asked(_)             | :approve(_) or :keep_whole     => true
  :agreed(_)            | :receive or :cancel            => true
  :received(_)          | :undo_receipt                  => true
  _                     | _                              => false
}

table why_not(status: Status) -> Str {
  :waiting      => "This offer is waiting for staff to decide."
  :asked(_)     => "This offer is waiting for the donor's answer."
  :agreed(_)    => "This gift has already been agreed."
  :received(_)  => "This gift has already arrived."
  :declined     => "This offer has been declined."
  :withdrawn    => "This offer has been withdrawn."
  :fell_through => "This gift has fallen through."
}

// Makes a move, or fails with the reason that it can't be made. `first_month` is the first in which
// a gift could now be used, and `sequence` sorts after that of every earlier agreement. If the move
// asks for an amount or approves one, `saving` is what that would save if it were agreed now.
pub fn Offer.apply(edit self, event: Event, first_month: Month, sequence: Str, saving: Money?) {
  require if event.move is :ask(_) | :approve(_) { saving is not none }

  // The donor can approve exactly the number that's being asked for, unless the offer has lapsed or
  // the request is on hold.
  claim if event.move is :approve(approved) and saving is some(now) {
    succeeds
      == (old @status == :asked(approved)
        and first_month <= old @terms.use_by
        and now >= old @asked_saving)
  }

  // Each request sets the saving afresh, and nothing else changes it.
  claim if succeeds and event.move is :ask(_) {
    saving == @asked_saving
  } else {
    @asked_saving == old @asked_saving
  }

  claim if succeeds and event.move is :approve(approved) { @agreement()?.quantity == approved }

  // Nobody is ever held to a number that they didn't give.
  claim if succeeds and old @agreement() is none and @agreement() is some(made) {
    event.move == :approve(made.quantity) or made.quantity == old @terms.quantity
  }

  // An open offer can be accepted until it lapses.
  claim if event.move is :accept {
    succeeds == (old @status is :waiting | :asked(_) and first_month <= old @terms.use_by)
  }

  // Accepting an offer takes all of it, and no move by staff changes its terms.
  claim if succeeds and event.move is :accept {
    @status is :agreed(whole) and whole.quantity == old @terms.quantity
  }

  claim if event.move.party() is :staff { identical(@terms, old @terms) }

  // Only accepting or approving makes an agreement.
  claim if succeeds and @status is :agreed(_) | :received(_) {
    event.move is :accept | :approve(_) or old @status is :agreed(_) | :received(_)
  }

  // The other moves do what they say.
  claim if succeeds {
    match event.move {
      :propose(terms) => @status is :waiting and @terms == terms
      :ask(fewer) => @status == :asked(fewer) and fewer < @terms.quantity
      :keep_whole => @status is :waiting and @terms == old @terms
      :withdraw => @status is :withdrawn
      :decline => @status is :declined
      :cancel => @status is :fell_through
      :receive => @status is :received(gift) and old @status == :agreed(gift)
      :undo_receipt => @status is :agreed(gift) and old @status == :received(gift)
      :accept | :approve(_) => @status is :agreed(_)
    }
  }

  // Either side can walk away from an open offer, even one that has lapsed.
  claim if event.move is :withdraw | :decline { succeeds == (old @status is :waiting | :asked(_)) }

  // Each move is added to the history.
  claim if succeeds { @history == old @history + [event] }

  if not can_follow(@status, event.move) { fail calls.invalid(why_not(@status)) }
  @check_figures(event.move, first_month, saving)
  if event.move is :propose(terms) { @terms = terms }
  if event.move is :ask(_) { @asked_saving = saving else panic("a request is valued") }
  @status = match event.move {
    :propose(_) | :keep_whole => :waiting
    :ask(quantity) => :asked(quantity)
    :accept => :agreed(Agreement { quantity: @terms.quantity, first_month, sequence })
    :approve(quantity) => :agreed(Agreement { quantity, first_month, sequence })
    :receive => :received(@agreement() else panic("only an agreed gift can arrive"))
    :undo_receipt => :agreed(@agreement() else panic("only an agreed gift has arrived"))
    :decline => :declined
    :withdraw => :withdrawn
    :cancel => :fell_through
  }

  @history.push(event)
}

fn Offer.check_figures(self, move: Move, first_month: Month, saving: Money?) {
  if move is :accept | :ask(_) | :approve(_) and @terms.use_by < first_month {
    fail calls.invalid("This offer has lapsed, since it's too late to use any of it by its date.")
  }

  match move {
    :propose(_) if @change_count() >= max_changes => fail calls.invalid(
      "An offer can be changed at most {max_changes} times, so this one can't be changed again."
    )
    :propose(terms) if not months.is_in_horizon(terms.use_by, first_month) =>
      fail calls.invalid("Choose a use-by month from next month to five years ahead.")
    :ask(quantity) if quantity >= @terms.quantity =>
      fail calls.invalid("Ask for fewer than the {@terms.quantity.with_commas()} on offer.")
    :approve(quantity) if @status != :asked(quantity) =>
      fail calls.invalid("That isn't the amount that staff are asking for.")
    :approve(_) if (saving else panic("an approval is valued")) < @asked_saving =>
      fail calls.invalid("Our needs have changed, so staff will look at your offer again.")
    else => {}
  }
}
