// These tests break each rule on purpose, as no mutation does. Ann is the donor, Bo is another, and
// Sam is on the staff.
import ../share/amounts { Prices }
import ./good { Good }
import ./offer { Agreement, Event, Status, Terms }
import ./testing/rules { rules_allow }
import ./testing/samples { saved_rice }

const next_month = months.of(1970, 2)

fn offer_that_is(status: Status) -> Offer {
  terms = Terms { quantity: 500, use_by: next_month }
  made = Event { move: :propose(terms), message: "", user_id: "ann", at: Moment.epoch() }
  asked_saving: Money = if status is :asked(_) { 400 } else { 0 }  // That's a month's 100 bags.
  Offer { good_id: "rice", terms, status, history: [made], asked_saving, offered_as: "Rice" }
}

fn agreed(quantity: Quantity, sequence: Str = "1") -> Offer {
  offer_that_is(:agreed(Agreement { quantity, first_month: next_month, sequence }))
}

fn revised(offer: Offer, terms: Terms, times: Size = 1) -> Offer {
  change = Event { move: :propose(terms), message: "", user_id: "ann", at: Moment.epoch() }
  Offer { ..offer, terms, history: offer.history + List.filled(times, change) }
}

// Rice is listed, and is free to store. Offer "1" is Ann's, and any others are Bo's.
fn with_offers(anns: Offer?, others: [Offer] = [], is_open: Bool = true) -> State {
  var db = State {}
  prices = Prices { unit_price: 4, storage_cost: 0 }
  db.goods.insert("rice", Good { ..saved_rice(), prices, is_open })
  if anns is some(offer) { db.offers.insert("1", Private("ann", offer)) }
  for i, other in others { db.offers.insert("other {i}", Private("bo", other)) }
  db
}

fn role_of(user_id: Str) -> Role {
  if user_id == "sam" { :staff } else { :donor }
}

// Whether this person may turn Ann's offer from `was` into `now`.
fn may(user_id: Str, was: Offer?, now: Offer, others: [Offer] = [], is_open: Bool = true) -> Bool {
  before = with_offers(was, others, is_open)
  rules_allow(before, user_id, role_of(user_id), db => db.offers.put("1", Private("ann", now)))
}

test "an offer is made by its donor, and is never deleted or given away" {
  waiting = offer_that_is(:waiting)
  expect may("ann", none, waiting)
  expect not may("sam", none, waiting) and not may("ann", none, agreed(500))
  expect not may("ann", none, Offer { ..waiting, good_id: "gold", offered_as: none })
  who = each("ann", "sam")
  expect not rules_allow(with_offers(waiting), who, role_of(who), db => db.offers.remove("1"))
  expect not rules_allow(
    with_offers(waiting),
    "ann",
    :donor,
    db => db.offers.put("1", Private("bo", waiting)),
  )
}

test "a reduced quantity is agreed only by its donor, at the number that was asked for" {
  asked = offer_that_is(:asked(200))
  expect may("ann", asked, agreed(200))
  expect not may("sam", asked, agreed(200)) and not may("bo", asked, agreed(200))
  expect not may("ann", asked, agreed(each(199, 201, 500)))
  expect not may("ann", offer_that_is(:waiting), agreed(200))
}

test "staff accept an open offer whole, unless it's their own" {
  expect may("sam", offer_that_is(:waiting), agreed(500))
  expect not may("sam", offer_that_is(:waiting), agreed(499))
  expect not may("sam", offer_that_is(:withdrawn), agreed(500))
  before = with_offers(offer_that_is(:waiting))
  expect not rules_allow(
    before,
    "ann",
    :staff,
    db => db.offers.put("1", Private("ann", agreed(500))),
  )
}

test "only staff ask for less, and only the donor changes the terms" {
  (waiting, asked) = (offer_that_is(:waiting), offer_that_is(:asked(200)))
  expect may("sam", waiting, asked) and not may("ann", waiting, asked)

  // A new note leaves the saving as it was, so no rule about that can be what refuses it.
  terms =
    each(Terms { ..waiting.terms, collection_cost: 900 }, Terms { ..waiting.terms, note: "Dented" })
  expect may("ann", asked, revised(waiting, terms))
  expect not may("ann", asked, revised(asked, terms))
  expect not may("ann", asked, revised(agreed(200), terms))
  expect not may(each("sam", "bo"), waiting, revised(waiting, terms))
}

test "terms change with an agreement only as the donor approves, and to just that number" {
  (waiting, asked) = (offer_that_is(:waiting), offer_that_is(:asked(200)))
  terms = Terms { quantity: 200, use_by: next_month + 1, note: "Bay 2" }
  approved = revised(agreed(200), terms)
  expect may("ann", asked, approved)
  expect not may("sam", asked, approved) and not may("bo", asked, approved)
  expect not may("ann", waiting, approved) and not may("ann", agreed(200), approved)
  expect not may("sam", waiting, revised(agreed(500), Terms { ..terms, quantity: 500 }))
  for other in [199, 201] {
    expect not may("ann", asked, revised(agreed(each(200, other)), Terms {
      ..terms,
      quantity: other,
    }))
  }
}

test "an approval with new terms keeps the rules on approvals, and those on changes" {
  (asked, terms) = (offer_that_is(:asked(100)), Terms { quantity: 100, use_by: next_month })
  approved = revised(agreed(100), terms)
  expect may("ann", asked, approved)
  expect not may("ann", asked, revised(agreed(100), Terms { ..terms, collection_cost: 0.01 }))
  expect not may("ann", asked, approved, others: [agreed(1, "0")])  // It would save $4 less.

  lapsed = Offer { ..asked, terms: Terms { ..asked.terms, use_by: next_month - 1 } }
  expect not may("ann", lapsed, approved)

  expect not may("ann", asked, Offer { ..agreed(100), terms })
  expect not may("ann", asked, approved, is_open: false)
  times = each(19, 20)
  worn = revised(asked, asked.terms, times)
  expect may("ann", worn, revised(Offer { ..worn, status: approved.status }, terms))
    == (times == 19)
}

// A later date lets a second month's 100 bags be used, which makes up for any of these costs.
test "an approval can't raise the collection cost, whatever it saves" {
  asked = offer_that_is(:asked(200))
  cents = each(0, 1, 400_00)
  terms = Terms { quantity: 200, use_by: next_month + 1, collection_cost: Money.units(cents) }
  expect may("ann", asked, revised(agreed(200), terms)) == (cents == 0)
  expect may("ann", asked, revised(offer_that_is(:waiting), terms))
}

test "what was agreed or recorded never changes" {
  expect may("sam", agreed(500), offer_that_is(:fell_through))
  expect not may("sam", agreed(500), agreed(200))
  expect not may("sam", agreed(500), agreed(500, sequence: "0"))
  expect not may("sam", agreed(500), Offer { ..agreed(500), good_id: "beans" })
  expect not may("ann", agreed(500), offer_that_is(:waiting))
  expect not may("sam", agreed(500), Offer { ..agreed(500), history: [] })
}

test "nothing is agreed once it's too late to use, even by backdating it" {
  terms = Terms { quantity: 500, use_by: next_month - 1 }
  lapsed = Offer { ..offer_that_is(:waiting), terms }
  agreement = Agreement { quantity: 500, first_month: next_month - each(0, 1), sequence: "1" }
  expect not may("sam", lapsed, Offer { ..lapsed, status: :agreed(agreement) })
}

test "a new agreement sorts after its good's earlier ones, even those that have arrived" {
  latest = Agreement { quantity: 500, first_month: next_month, sequence: "5" }
  others = [
    offer_that_is(each(Status.agreed(latest), Status.received(latest))),
    agreed(500, "2"),
    Offer { ..agreed(500, "9"), good_id: "beans" },
  ]

  waiting = offer_that_is(:waiting)
  expect may("sam", waiting, agreed(500, "6"), others)
  expect not may("sam", waiting, agreed(500, each("", "1", "3", "5")), others)
}

test "a good's unit doesn't change once it has offers" {
  in_tons = Good { ..saved_rice(), unit: "tons" }
  expect rules_allow(with_offers(none), "sam", :staff, db => db.goods.put("rice", in_tons))
  expect not rules_allow(
    with_offers(agreed(500)),
    "sam",
    :staff,
    db => db.goods.put("rice", in_tons),
  )
}

test "a request records what it would save, and an approval saves at least that" {
  (waiting, asked) = (offer_that_is(:waiting), offer_that_is(:asked(200)))
  expect not may("sam", waiting, Offer {
    ..asked,
    asked_saving: Money.units(each(0, 399_99, 400_01)),
  })

  expect may("ann", asked, agreed(200))
  expect not may("ann", asked, agreed(200), others: [agreed(1, "0")])
}

test "terms change only while the good is open, on the record, and at most 20 times" {
  waiting = offer_that_is(:waiting)
  terms = Terms { ..waiting.terms, quantity: 900 }
  expect not may("ann", waiting, revised(waiting, terms), is_open: false)
  expect not may("ann", waiting, Offer { ..waiting, terms })

  times = each(19, 20, 2700)
  worn = revised(waiting, waiting.terms, times)
  expect may("ann", worn, revised(worn, terms)) == (times == 19)
  expect may("ann", worn, Offer { ..worn, status: :withdrawn })
}

test "a donor makes at most 100 offers in a day, and can't date one to another" {
  waiting = offer_that_is(:waiting)
  count = each(100, 101)
  is_allowed = rules_allow(with_offers(none), "ann", :donor, db => {
    for i in 0..count { db.offers.put("{i}", Private("ann", waiting)) }
  })

  expect is_allowed == (count == 100)
  tomorrow = Event { ..waiting.history[0], at: Moment.epoch() + 24h }
  expect not may("ann", none, Offer { ..waiting, history: [tomorrow] })
}

test "an offer records its good's name, and keeps it" {
  waiting = offer_that_is(:waiting)
  for other in [Offer { ..waiting, offered_as: "Soap" }, Offer { ..waiting, offered_as: none }] {
    expect not may("ann", none, other) and not may("ann", waiting, other)
  }
}
