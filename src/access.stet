// Who may see and do what. Queries and mutations get their rows from these functions, and don't
// test the user themselves.
import calls
import server/backend { User }
import server/private_rows { Private }
import ../share/months
import ./crediting { AgreedGift, saved_gift }
import ./good { Good }
import ./offer { Offer, Party }
import ./plan { Gift, Plan }
import ./roles { Role }
import ./state { State }

pub fn is_staff(user: User) -> Bool { user.role >= Role.staff.rank() }

// Only staff have closed goods on their board.
pub fn is_listed_for(user: User?, listed: Good) -> Bool {
  listed.is_open or (user is some(member) and is_staff(member))
}

// Anyone may read a good, even a closed one, since their offer may be for it.
pub fn good(db: State, id: Str) -> Good {
  db.goods.get(id) else fail calls.not_found("That isn't on the board.")
}

// ## Offers

// An offer that someone may see, and the side of it that they're on.
pub data Found { id: Text, donor_id: Text, offer: Offer, party: Party }

// Whether this is the offer that's saved, and the person is on that side of it.
pub spec fn Found.is_for(self, db: State, user_id: Str, role: Int) -> Bool {
  stored = db.offers.row(@id) else return false
  is_on_side = match @party {
    :donor => stored.owner == user_id
    :staff => stored.owner != user_id and role >= Role.staff.rank()
  }

  is_on_side and identical(stored, Private(@donor_id, @offer))
}

// Returns none unless the user made this offer or is on the staff.
pub fn open(user: User, id: Str, stored: Private<Offer>) -> Found? {
  claim (result is not none) == (stored.owner == user.id or user.role >= Role.staff.rank())
  claim if result is some(found) { (found.party is :donor) == (stored.owner == user.id) }

  party: Party = if stored.owner == user.id {
    :donor
  } else if is_staff(user) {
    :staff
  } else {
    return none
  }

  Found {
    id,
    donor_id: stored.owner,
    offer: try stored.read(private_rows.read_as(stored.owner)),
    party,
  }
}

pub fn offer(db: State, user: User, id: Str) -> Found {
  if db.offers.get(id) is some(stored) and open(user, id, stored) is some(found) { return found }
  fail calls.not_found("There's no such offer.")
}

pub fn offer_as(party: Party, db: State, user: User, id: Str) -> Found {
  claim if succeeds {
    result.id == id and result.party == party and result.is_for(db, user.id, user.role)
  }

  found = offer(db, user, id)
  if found.party == party { return found }
  fail calls.forbidden(match found.party {
    :donor => "You can't decide on your own offer."
    :staff => "Only the donor can do that."
  })
}

// Staff get every offer, and a donor gets their own. The oldest is first.
pub fn offers(db: State, user: User) -> List<Found> {
  rows = if is_staff(user) {
    db.offers.all().to_list()
  } else {
    db.offers.all_with_key(it => it.donor, user.id).to_list()
  }

  rows.filter_map(((id, stored)) => open(user, id, stored))
}

// Mail is sent with no user, so this reads any offer. It only gives the place in its history of the
// last move that the donor was due a mail about, and when that was made.
pub fn latest_news(db: State, id: Str) -> (Int, Moment)? {
  stored = try db.offers.get(id)
  saved = stored.read(private_rows.read_as(stored.owner)) else panic("its owner can read it")
  place = try saved.history.find_last_where(it => it.move.is_news())
  (place, saved.history[place].at)
}

pub fn check_may_offer(db: State, user: User, good_id: Str) {
  if is_staff(user) {
    fail calls.forbidden("Offers come from donors' accounts, and not from staff.")
  }

  if not good(db, good_id).is_open {
    fail calls.invalid("Thank you, but we're no longer taking offers of this.")
  }
}

// Anyone's estimate depends on every agreed gift, so this reads them all. It leaves out who gave
// them, and what they wrote.
pub fn agreed_gifts(db: State, good_id: Str) -> List<AgreedGift> {
  claim every it in result { saved_gift(db, good_id, it.gift.offer_id) == it }
  claim every id: Text {
    saved_gift(db, good_id, id) is none or any it in result { it.gift.offer_id == id }
  }

  claim result.all_distinct(it => it.gift.offer_id)

  var gifts = List<AgreedGift>()
  for row in db.offers.all_with_key(it => it.good, good_id) {
    invariant every it in gifts { saved_gift(db, good_id, it.gift.offer_id) == it }
    invariant every it in gifts { _rest.rows_left().get(it.gift.offer_id) is none }
    invariant gifts.all_distinct(it => it.gift.offer_id)
    invariant every id: Text {
      saved_gift(db, good_id, id) is none
        or _rest.rows_left().get(id) is not none
        or any it in gifts { it.gift.offer_id == id }
    }

    stored = row.value()
    saved = stored.read(private_rows.read_as(stored.owner)) else panic("its owner can read it")
    agreed = saved.agreement() else continue
    gift = Gift.of(row.key(), saved.terms, agreed.quantity, agreed.first_month)
    gifts.push(AgreedGift { sequence: agreed.sequence, gift })
  }

  gifts
}

pub fn plan(db: State, good_id: Str, now: Moment) -> Plan {
  claim succeeds == (db.goods.row(good_id) is not none)
  claim if succeeds { crediting.is_plan_of(result, db, good_id) }
  claim if succeeds { result.next_month == months.first_usable(now) }

  var gifts = agreed_gifts(db, good_id)
  gifts.sort_by(it => (it.sequence[..], it.gift.offer_id[..]))
  Plan(good(db, good_id), gifts.map(it => it.gift), months.first_usable(now))
}

// Every good's plan, by its id.
pub fn plans(db: State, now: Moment) -> Map<Text, Plan> {
  claim succeeds and every id: Text { result.has(id) == (db.goods.row(id) is not none) }
  claim succeeds and every id, found in result {
    crediting.is_plan_of(found, db, id) and found.next_month == months.first_usable(now)
  }

  Map.of(db.goods.all().keys(), id => (id, plan(db, id, now)))
}
