// Where an offer stands today, and what it's worth.
import ../share/amounts { Quantity }
import ../share/stage { Stage }
import ./access { Found }
import ./offer { Offer }
import ./plan { Credit, Gift, Plan }

// A hold is never saved, so it begins and ends by itself, whatever changes the plan.
pub fn stage(offer: Offer, plan: Plan) -> Stage {
  claim (result is :held)
    == (offer.status is :asked(fewer)
      and plan.next_month <= offer.terms.use_by
      and plan.saving_for(offer.terms, fewer) < offer.asked_saving)

  // The page goes by the stage, and the server by the offer, so they have to agree.
  claim result.is_open == offer.is_open()
  claim result.is_in_play == (offer.is_open() and plan.next_month <= offer.terms.use_by)

  if offer.has_lapsed(plan.next_month) { return :lapsed }
  match offer.status {
    :waiting => :waiting
    :asked(fewer) if plan.saving_for(offer.terms, fewer) < offer.asked_saving => :held
    :asked(_) => :asked
    :agreed(_) => :agreed
    :received(_) => :received
    :declined => :declined
    :withdrawn => :withdrawn
    :fell_through => :fell_through
  }
}

// The quantity that has been agreed, or else is being asked for, or else was offered.
pub fn quantity(offer: Offer) -> Quantity {
  if offer.status is :asked(asked) { return asked }
  offer.agreement()?.quantity else offer.terms.quantity
}

// Returns an agreed gift's credit, or what an open offer would get if it were agreed now. An offer
// that has ended or lapsed has none.
pub fn credit(found: Found, plan: Plan) -> Credit? {
  spec terms = found.offer.terms
  spec in_question = if found.offer.status is :asked(fewer) { fewer } else { terms.quantity }
  claim if found.offer.status is :waiting | :asked(_) and plan.next_month <= terms.use_by {
    result is some(next)
      and next.is_due(plan.shelf.good, plan.credits)
      and next.gift == Gift.of(found.id, terms, in_question, plan.next_month)
  } else if result is some(own) {
    own.gift.offer_id == found.id and plan.credits.has(own)
  } else {
    plan.credits.all(it => it.gift.offer_id != found.id)
  }

  if found.offer.is_open() and not found.offer.has_lapsed(plan.next_month) {
    return plan.credit_for(
      Gift.of(found.id, found.offer.terms, quantity(found.offer), plan.next_month)
    )
  }

  plan.credit_of(found.id)
}
