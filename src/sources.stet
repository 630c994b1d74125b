// Whose a gift is and whether it has arrived, which a plan leaves out and staff's reports need.
import server/backend { User }
import ../share/months { Month }
import ./access
import ./account
import ./plan { Gift }
import ./state { State }

pub data Source { offer_id: Text, donor: Text, use_by: Month, is_received: Bool }

pub fn Source.of(db: State, user: User, gift: Gift) -> Source {
  found = access.offer(db, user, gift.offer_id)
  Source {
    offer_id: found.id,
    donor: account.name_of(db, found.donor_id),
    use_by: gift.use_by,
    is_received: found.offer.status is :received(_),
  }
}
