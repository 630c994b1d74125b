// When a donor's change to an offer is also their approval of a request for less. The page labels
// its button by this, and the server refuses a button that's out of date by it.
import ./amounts { Cost, Money, Quantity }
import ./months { Month }

// What staff asked for, with the collection cost that they saw and what it would then have saved.
pub data Request { quantity: Quantity, collection_cost: Cost, saving: Money }

// `costs_more` and `saves_too_little` are for the number that was asked for, but go to staff too.
pub type Effect = approves | costs_more | saves_too_little | only_changes

// What a change to these terms would do. `saving` is what they'd save if they were agreed now,
// which is slow for the server to work out, so it's only called if it decides the answer.
pub fn Request.effect_of(
  self,
  quantity: Quantity,
  use_by: Month,
  collection_cost: Cost,
  first_month: Month,
  saving: fn() -> Money,
) -> Effect {
  if quantity != @quantity or not months.is_in_horizon(use_by, first_month) { return :only_changes }
  if collection_cost > @collection_cost { return :costs_more }
  if saving() >= @saving { :approves } else { :saves_too_little }
}
