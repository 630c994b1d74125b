// What a donor does.
import calls { Edit, Seen }
import time
import server/backend { Tx, User }
import server/private_rows { Private }
import ../share/months
import ./access
import ./crediting { saved_gift, saved_offer }
import ./moves { Standing }
import ./offer { Event, Facts, Offer, Terms, max_offers_a_day }
import ./state { State }

// What an offer is of, which gives its quantity a meaning. Staff can edit a good while a donor is
// typing, so the page sends this back.
pub data Item { good_id: Text, name: Text, unit: Text }

spec fn Item.is_current(self, db: State, good_id: Str) -> Bool {
  db.goods.row(good_id) is some(listed) and listed.name == @name and listed.unit == @unit
}

// The code lets the page know that the donor has now been told.
fn check_item(db: State, good_id: Str, typed_for: Seen<Item>) {
  good = access.good(db, good_id)
  typed_for.check_unchanged(
    Item { good_id, name: good.name, unit: good.unit },
    "This has changed to {good.unit} of {good.name}. Check your offer, and send it again.",
  ) catch error {
    fail error.with_code("good_changed")
  }
}

export mutation make_offer(
  user: User,
  edit db: State,
  edit tx: Tx,
  seen: Seen<Item>,
  terms: Terms,
) -> Text {
  claim if succeeds { seen.value.is_current(db, seen.value.good_id) }

  // Making an offer agrees nothing.
  claim if succeeds {
    every good: Text {
      every offer: Text {
        saved_gift(db, good, offer) == saved_gift(old db, good, offer)
      }
    }
  }

  good_id = seen.value.good_id
  access.check_may_offer(db, user, good_id)
  if db.offers_made(user.id, time.date(tx.now)) >= max_offers_a_day {
    fail calls.invalid(
      "You can make at most {max_offers_a_day} offers in a day. Please send this one after midnight UTC."
    )
  }

  check_item(db, good_id, seen)
  id = tx.new_id()
  var made = Offer { good_id, terms, offered_as: access.good(db, good_id).name }
  event = Event { move: :propose(terms), message: "", user_id: user.id, at: tx.now }
  first_month = months.first_usable(tx.now)
  facts = Facts { first_month, sequence: "", is_good_open: true, is_donor_disabled: false }
  made.apply(event, facts, (_, _) => panic("a new offer has no request to value"))
  db.offers.insert(id, Private(user.id, made))
  id
}

// The form's "Save changes", which never agrees a gift.
export mutation revise(
  user: User,
  edit db: State,
  edit tx: Tx,
  id: Text,
  item: Seen<Item>,
  change: Edit<Terms>,
) -> Terms {
  claim if succeeds {
    saved_offer(old db, id) is some(was) and item.value.is_current(old db, was.good_id)
  }

  claim if succeeds {
    every good: Text {
      every offer: Text {
        saved_gift(db, good, offer) == saved_gift(old db, good, offer)
      }
    }
  }

  found = access.offer_as(:donor, db, user, id)
  check_item(db, found.offer.good_id, item)
  terms = change.over(found.offer.terms)

  // Saving the form as it was mustn't end a request for a smaller amount.
  if terms != found.offer.terms { moves.save(edit db, edit tx, found, :propose(terms)) }
  terms
}

// The same form's "Approve 300 bags".
export mutation revise_and_approve(
  user: User,
  edit db: State,
  edit tx: Tx,
  seen: Seen<Standing>,
  item: Seen<Item>,
  change: Edit<Terms>,
) -> Terms {
  claim if succeeds {
    saved_offer(old db, seen.value.id) is some(was) and item.value.is_current(old db, was.good_id)
  }

  // The gift is agreed on exactly the details that were sent, and no other offer changes.
  claim if succeeds {
    saved_offer(old db, seen.value.id) is some(was)
      and change.over(was.terms) returns sent
      and saved_offer(db, seen.value.id) is some(now)
      and now.is_changed_and_approved(was, sent, old tx.user_id)
      and db.offers.differs_only_at(old db.offers, seen.value.id)
  }

  found = access.offer_as(:donor, db, user, seen.value.id)
  check_item(db, found.offer.good_id, item)
  terms = change.over(found.offer.terms)
  moves.check_as_seen(db, found, seen, tx.now)
  moves.save(edit db, edit tx, found, :propose(terms), is_approving: true)
  terms
}

// The number that's approved is the one that was on the donor's screen.
export mutation approve(user: User, edit db: State, edit tx: Tx, seen: Seen<Standing>) {
  moves.make(edit db, edit tx, user, seen, :approve(seen.value.quantity))
}

// Turns down a smaller amount, which puts the whole offer back before staff.
export mutation keep_whole(user: User, edit db: State, edit tx: Tx, seen: Seen<Standing>) {
  moves.make(edit db, edit tx, user, seen, :keep_whole)
}

export mutation withdraw(user: User, edit db: State, edit tx: Tx, seen: Seen<Standing>) {
  moves.make(edit db, edit tx, user, seen, :withdraw)
}
