// The offer is of 500 units, to be used by month 12.
fn sample(status: Status = :waiting) -> Offer {
  Offer { good_id: "rice", terms: Terms { quantity: 500, use_by: 12 }, status }
}

fn make(edit offer: Offer, move: Move, first_month: Month = 10, saving: Money = 0) {
  event = Event { move, message: "", user_id: "", at: Moment.epoch() }
  facts = Facts { first_month, sequence: "1", is_good_open: true, is_donor_disabled: false }
  offer.apply(event, facts, (_, _) => saving)
}

test "asking for less agrees nothing until the donor approves the latest number" {
  var offer = sample()
  make(edit offer, :ask(300))
  make(edit offer, :ask(200))
  expect make(edit offer, :approve(each(199, 201, 300, 500))) fails _
  expect offer.agreement() is none
  make(edit offer, :approve(200))
  expect offer.status == :agreed(Agreement { quantity: 200, first_month: 10, sequence: "1" })
}

test "an approval is refused if it would save a cent less than when staff last asked" {
  var offer = sample()
  asked = each(Money.units(-500), Money.units(0), Money.units(500))
  make(edit offer, :ask(200), saving: each(Money.units(-900), Money.units(900)))
  make(edit offer, :ask(200), saving: asked)
  expect make(edit offer, :approve(200), saving: asked - 0.01) fails e
    and e.message == "Our needs have changed, so staff will look at your offer again."
  make(edit offer, :approve(200), saving: asked + Money.units(each(0, 1)))
}

test "a request that was saved without its saving counts as asked at $0" {
  var offer = sample(:asked(200))
  expect make(edit offer, :approve(200), saving: -0.01) fails _
  make(edit offer, :approve(200), saving: 0)
}

test "a request ends when the donor turns it down or changes the offer" {
  var offer = sample(:asked(200))
  make(edit offer, each(Move.keep_whole, Move.propose(Terms { quantity: 500, use_by: 10 })))
  expect offer.status is :waiting
  expect make(edit offer, :approve(200)) fails _
}

test "accepting an offer while less is being asked for takes all of it" {
  var offer = sample(:asked(200))
  make(edit offer, :accept)
  expect offer.agreement()?.quantity == 500
}

test "staff can only ask for less than was offered" {
  var offer = sample()
  expect make(edit offer, :ask(500)) fails e and e.message == "Ask for fewer than the 500 on offer."
  make(edit offer, :ask(499))
}

test "an offer can be agreed until its use-by month begins" {
  var offer = sample(:asked(200))
  move = each(Move.accept, Move.approve(200), Move.ask(100))
  expect make(edit offer, move, first_month: 13) fails e and e.message.contains("lapsed")
  make(edit offer, move, first_month: 12)
}

test "a use-by month is from next month to five years ahead" {
  var offer = sample()
  expect make(edit offer, :propose(Terms { quantity: 1, use_by: each(9, 70) })) fails _
  make(edit offer, :propose(Terms { quantity: 1, use_by: each(10, 69) }))
}

test "an offer that was saved with too many changes can't be changed, but can be answered" {
  var offer = sample(:asked(200))
  change = Event { move: :propose(offer.terms), message: "", user_id: "", at: Moment.epoch() }
  offer.history = List.filled(2700, change)
  expect make(edit offer, :propose(Terms { quantity: 1, use_by: 12 })) fails e
    and e.message.contains("at most 20 times")
  make(edit offer, each(Move.approve(200), Move.keep_whole, Move.withdraw))
}

test "a gift that has arrived can't fall through, unless that was a mistake" {
  var offer = sample()
  make(edit offer, :accept)
  make(edit offer, :receive)
  expect make(edit offer, :cancel) fails e and e.message == "This gift has already arrived."
  make(edit offer, :undo_receipt)
  make(edit offer, :cancel)
  expect offer.agreement() is none
}

test "nothing revives an offer that has ended" (move: Move) {
  var offer = sample(each(Status.declined, Status.withdrawn, Status.fell_through))
  expect make(edit offer, move) fails _
}
