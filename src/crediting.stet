// Which saved offers a good's plan has to credit, and in what order. These are specs, which
// don't call `Offer.agreement` or `Gift.of`, or a slip in those would change the rule too.
import server/private_rows
import ../share/months { Month }
import ./offer { Offer }
import ./plan { Gift, Plan }
import ./shelf
import ./state { State }

pub data AgreedGift { sequence: Text, gift: Gift }

pub spec fn saved_offer(db: State, id: Str) -> Offer? {
  stored = try db.offers.row(id)
  stored.read(private_rows.read_as(stored.owner))
}

// Returns none unless this offer is an agreed gift of this good.
pub spec fn saved_gift(db: State, good_id: Str, id: Str) -> AgreedGift? {
  saved = try saved_offer(db, id)
  if saved.good_id != good_id { return none }
  match saved.status {
    :agreed(agreement) | :received(agreement) => AgreedGift {
      sequence: agreement.sequence,
      gift: Gift {
        offer_id: id,
        quantity: agreement.quantity,
        first_month: agreement.first_month,
        use_by: saved.terms.use_by,
        collection_cost: saved.terms.collection_cost,
      },
    }
    else => none
  }
}

// Whether the plan credits each agreed gift of the good once, as it was agreed and in that order,
// and no other offer.
pub spec fn is_plan_of(plan: Plan, db: State, good_id: Str) -> Bool {
  has_no_others = every credit in plan.credits {
    saved_gift(db, good_id, credit.gift.offer_id)?.gift == credit.gift
  }

  has_all = every id: Text {
    saved_gift(db, good_id, id) is none or any credit in plan.credits { credit.gift.offer_id == id }
  }

  is_in_order = every j in 0..plan.credits.size {
    every i in 0..j {
      comes_before(db, good_id, plan.credits[i].gift.offer_id, plan.credits[j].gift.offer_id)
    }
  }

  db.goods.row(good_id) == plan.good and has_no_others and has_all and is_in_order
}

// No gift comes before itself, so none is in a plan twice.
pub spec fn comes_before(db: State, good_id: Str, first_id: Str, second_id: Str) -> Bool {
  first = saved_gift(db, good_id, first_id) else return false
  second = saved_gift(db, good_id, second_id) else return false
  first.sequence < second.sequence or (first.sequence == second.sequence and first_id < second_id)
}

pub spec fn is_after_all(db: State, good_id: Str, sequence: Str) -> Bool {
  opaque

  every id: Text {
    if saved_gift(db, good_id, id) is some(earlier) { earlier.sequence < sequence }
  }
}

// Whether the good's gifts are all as they were, apart from new ones that come after them and begin
// next month.
pub spec fn only_adds_gifts(before: State, after: State, good_id: Str, next_month: Month) -> Bool {
  opaque

  every id: Text {
    match (saved_gift(before, good_id, id), saved_gift(after, good_id, id)) {
      (none, some(added)) =>
        is_after_all(before, good_id, added.sequence) and added.gift.first_month == next_month
      (was, now) => now == was
    }
  }
}

// Agreeing a gift never changes an earlier gift's units used or its saving, or any month that has
// begun.
pub proof fn earlier_gifts_keep_their_credit(
  before: State,
  after: State,
  good_id: Str,
  was: Plan,
  now: Plan,
) {
  require is_plan_of(was, before, good_id) and is_plan_of(now, after, good_id)
  require only_adds_gifts(before, after, good_id, was.next_month)
  require now.good == was.good and now.next_month == was.next_month

  claim was.credits.size <= now.credits.size and now.credits[..was.credits.size] == was.credits
  claim shelf.only_adds_from(was.next_month, was.shelf.uses, now.shelf.uses)

  gifts_keep_their_places(before, after, good_id, was, now, was.credits.size)
  plan.later_gifts_take_nothing(was, now)
}

// If one offer is agreed and nothing else changes, it saves just what it was valued at. So the rule
// on approvals, which goes by that value, holds of the agreement itself.
pub proof fn a_new_gift_saves_its_value(
  before: State,
  after: State,
  good_id: Str,
  was: Plan,
  now: Plan,
  added: Gift,
) {
  require is_plan_of(was, before, good_id) and is_plan_of(now, after, good_id)
  require only_adds_gifts(before, after, good_id, was.next_month)
  require now.good == was.good and now.next_month == was.next_month
  require saved_gift(before, good_id, added.offer_id) is none
  require saved_gift(after, good_id, added.offer_id)?.gift == added
  require every id: Text {
    id == added.offer_id or saved_gift(after, good_id, id) == saved_gift(before, good_id, id)
  }

  claim if was.credit_for(added) returns valued { now.credit_of(added.offer_id) == valued }

  spec count = was.credits.size
  gifts_keep_their_places(before, after, good_id, was, now, count)
  prove every i in count..now.credits.size { now.credits[i].gift == added }
  prove now.credits.size == count + 1
  plan.later_gifts_take_nothing(was, now)
}

proof fn gifts_keep_their_places(
  before: State,
  after: State,
  good_id: Str,
  was: Plan,
  now: Plan,
  count: Size,
) {
  require is_plan_of(was, before, good_id) and is_plan_of(now, after, good_id)
  require only_adds_gifts(before, after, good_id, was.next_month) and count <= was.credits.size

  claim count <= now.credits.size
  claim every i in 0..count { now.credits[i].gift == was.credits[i].gift }

  if count > 0 {
    gifts_keep_their_places(before, after, good_id, was, now, count - 1)

    // A rival for this gift's place would sort ahead of it, so it isn't new. It would then have
    // been ahead in the old plan too, where those places are already accounted for.
    spec id = was.credits[count - 1].gift.offer_id
    prove saved_gift(after, good_id, id) == saved_gift(before, good_id, id)
    spec rival = now.credits[count - 1].gift.offer_id
    prove rival == id or comes_before(after, good_id, rival, id)
    prove saved_gift(before, good_id, rival) == saved_gift(after, good_id, rival)
  }
}
