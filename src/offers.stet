// Offers as the page shows them, to their donors and to staff.
import fields
import server/backend { Now, User }
import ../share/amounts { Money, Prices, Quantity }
import ../share/months { Month }
import ../share/outlook { MonthNeed, Placing }
import ../share/stage { Stage }
import ../share/valuation { Estimate }
import ./access { Found }
import ./account
import ./appraisal
import ./moves { Standing }
import ./offer { Move, Party, Terms }
import ./plan { Plan }
import ./state { State }

// `used` and `saving` are for `quantity`, which is less than `offered` if staff have asked for
// less. Only staff get `asked_saving`, and only while that request is on hold.
pub data Summary {
  key id: Text,
  donor_id: Text,
  donor: Text,
  good_id: Text,
  good: Text,
  unit: Text,
  party: Party,
  stage: Stage,
  offered: Quantity,
  quantity: Quantity,
  use_by: Month,
  used: Int?,
  saving: Money?,
  asked_saving: Money?,
}

pub Summary is fields.Fields

fn summarize(db: State, found: Found, plan: Plan) -> Summary {
  credit = appraisal.credit(found, plan)
  stage = appraisal.stage(found.offer, plan)
  Summary {
    id: found.id,
    donor_id: found.donor_id,
    donor: account.name_of(db, found.donor_id),
    good_id: found.offer.good_id,
    good: plan.good.name,
    unit: plan.good.unit,
    party: found.party,
    stage,
    offered: found.offer.terms.quantity,
    quantity: appraisal.quantity(found.offer),
    use_by: found.offer.terms.use_by,
    used: credit?.estimate.used,
    saving: credit?.estimate.saving,
    asked_saving: if (stage, found.party) is (:held, :staff) {
      found.offer.asked_saving
    } else {
      none
    },
  }
}

// The newest is first.
export query list(user: User, db: State, now: Now) -> List<Summary> {
  plans = access.plans(db, now)
  access.offers(db, user).reversed().map(found => {
    plan = plans.get(found.offer.good_id) else panic("a good is never deleted")
    summarize(db, found, plan)
  })
}

// How many offers are waiting for this user.
export query count_to_answer(user: User, db: State, now: Now) -> Int {
  first_month = months.first_usable(now)
  var plans = Map<Text, Plan>()
  access.offers(db, user).count(found => {
    offer = found.offer
    if not offer.is_open() or offer.has_lapsed(first_month) { return false }
    if offer.status is :waiting { return found.party is :staff }

    // Every screen shows this count, so it only works out the plans of goods that have requests.
    if not plans.has(offer.good_id) { plans[offer.good_id] = access.plan(db, offer.good_id, now) }
    plan = plans.get(offer.good_id) else panic("it was just added")
    (appraisal.stage(offer, plan), found.party) is (:held, :staff) | (:asked, :donor)
  })
}

pub data Entry { author: Text, move: Move, message: Text, at: Moment }

pub data Review {
  summary: Summary,
  standing: Standing,
  old_name: Text?,  // The good's name when the offer was made, if it now has another.
  terms: Terms,
  prices: Prices,
  is_good_open: Bool,

  // What a change to the quantity that's asked for has to save, to be an approval. Only the donor
  // gets this, and only while they could make such a change.
  saving_to_approve: Money?,
  agreed_value: Estimate?,
  agreed_placing: Placing?,
  outlook: List<MonthNeed>,
  history: List<Entry>,
}

export query one(user: User, db: State, now: Now, id: Text) -> Review {
  found = access.offer(db, user, id)
  plan = access.plan(db, found.offer.good_id, now)
  summary = summarize(db, found, plan)
  request = found.offer.request_for_change(plan.next_month, plan.good.is_open)
  Review {
    summary,
    standing: moves.standing(found, plan),
    old_name: if found.offer.offered_as is some(name) and name != plan.good.name {
      Text(name)
    } else {
      none
    },
    terms: found.offer.terms,
    prices: plan.good.prices,
    is_good_open: plan.good.is_open,
    saving_to_approve: if found.party is :donor { request?.saving } else { none },
    agreed_value: plan.credit_of(id)?.estimate,
    agreed_placing: plan.placing_of(id),
    outlook: plan.whole_outlook(),
    history: found.offer.history.map(event => Entry {
      author: account.name_of(db, event.user_id),
      move: event.move,
      message: event.message,
      at: event.at,
    }),
  }
}
