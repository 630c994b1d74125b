// Open offers for the same good compete for its months, so the order of agreeing them matters.
import server/backend { Now, Staff, User }
import ../share/amounts { Money, Quantity }
import ../share/stage { Stage }
import ./access
import ./account
import ./appraisal
import ./plan { Gift }
import ./state { State }

pub data Rival {
  key id: Text,
  donor: Text,
  quantity: Quantity,
  stage_now: Stage,
  stage_after: Stage,
  saving_now: Money,
  saving_after: Money,
}

// The open offers that would save less if this quantity of another were agreed first.
export query list(staff: Staff, db: State, now: Now, id: Text, quantity: Quantity) -> List<Rival> {
  user = User.of_staff(staff)
  chosen = access.offer_as(:staff, db, user, id).offer
  plan_now = access.plan(db, chosen.good_id, now)
  plan_after = plan_now.with_gift(Gift.of(id, chosen.terms, quantity, plan_now.next_month))

  access.offers(db, user).filter_map(other => {
    if other.id == id or other.offer.good_id != chosen.good_id { return none }
    before = try appraisal.credit(other, plan_now)
    after = try appraisal.credit(other, plan_after)

    // One that's crowded out can save more, if it would have pushed other gifts a long way back.
    if after.estimate.saving >= before.estimate.saving { return none }
    Rival {
      id: other.id,
      donor: account.name_of(db, other.donor_id),
      quantity: before.gift.quantity,
      stage_now: appraisal.stage(other.offer, plan_now),
      stage_after: appraisal.stage(other.offer, plan_after),
      saving_now: before.estimate.saving,
      saving_after: after.estimate.saving,
    }
  })
}
