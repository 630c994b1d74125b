// What people do in a scene, by calling the server as their page would. The people themselves come
// from the starter's `joined` and `signed_in` in account.tests, and `invited` in people.tests.
import calls { Edit, Seen }
import server/scenarios { TestClient }
import ../../share/amounts { Cost, Quantity }
import ../../share/months { Month }
import ../account { joined, signed_in }
import ../board
import ../deciding
import ../giving { Item }
import ../goods { Details }
import ../moves { Standing }
import ../offer { Terms }
import ../offers
import ../people { id_of }
import ./samples { june, rice }

// ## Where a scene begins

// Returns a member of staff, and the id of the rice that they've listed.
pub fn staff_with_rice() -> (TestClient, Text) {
  staff = signed_in("admin")
  id = staff.send(Server.goods.add(rice()))
  (staff, id)
}

pub data Asked { staff: TestClient, ann: TestClient, rice_id: Text, id: Text }

// Ann has offered 500 bags to use by June, with $40 to collect. Staff have asked for 300, which
// would save $1,085.
pub fn request_for_300() -> Asked {
  ((staff, rice_id), ann) = (staff_with_rice(), joined("ann"))
  id = offer_of(ann, rice_id, 500, june, collection_cost: 40)
  ask_now(staff, id, 300)
  Asked { staff, ann, rice_id, id }
}

pub fn gift_from(
  staff: TestClient,
  donor: TestClient,
  good_id: Str,
  quantity: Quantity,
  use_by: Month,
  collection_cost: Cost = 0,
) -> Text {
  id = offer_of(donor, good_id, quantity, use_by, collection_cost)
  accept_now(staff, id)
  id
}

// ## What a page sends back with a call

// The offer as someone's page would show it now.
pub fn seen_by(client: TestClient, id: Str) -> Seen<Standing> {
  Seen.of(client.send(Server.offers.one(id)).standing)
}

// The good as a donor's form would show it now.
pub fn item_seen_by(client: TestClient, good_id: Str) -> Seen<Item> {
  good = client.send(Server.board.wanted(good_id)).details
  Seen.of(Item { good_id, name: good.name, unit: good.unit })
}

// The same, on the form for changing an offer.
pub fn item_of(donor: TestClient, id: Str) -> Seen<Item> {
  summary = donor.send(Server.offers.one(id)).summary
  Seen.of(Item { good_id: summary.good_id, name: summary.good, unit: summary.unit })
}

// ## A donor's steps

pub fn offer_of(
  donor: TestClient,
  good_id: Str,
  quantity: Quantity,
  use_by: Month,
  collection_cost: Cost = 0,
) -> Text {
  terms = Terms { quantity, use_by, collection_cost }
  donor.send(Server.giving.make_offer(item_seen_by(donor, good_id), terms))
}

pub fn change_terms(donor: TestClient, id: Str, terms: Terms) {
  change = Edit.of(donor.send(Server.offers.one(id)).terms, terms)
  _ = donor.send(Server.giving.revise(id, item_of(donor, id), change))
}

pub fn approve_with(donor: TestClient, id: Str, terms: Terms) {
  change = Edit.of(donor.send(Server.offers.one(id)).terms, terms)
  _ = donor.send(Server.giving.revise_and_approve(seen_by(donor, id), item_of(donor, id), change))
}

// ## Staff's steps

pub fn accept_now(staff: TestClient, id: Str) {
  staff.send(Server.deciding.accept(seen_by(staff, id)))
}

pub fn ask_now(staff: TestClient, id: Str, quantity: Quantity) {
  staff.send(Server.deciding.ask_for_less(seen_by(staff, id), quantity))
}

pub fn change_good(staff: TestClient, id: Str, changed: Details) {
  _ = staff.send(Server.goods.update(id, Edit.of(staff.send(Server.goods.details(id)), changed)))
}

pub fn set_donor_disabled(staff: TestClient, name: Str, is_disabled: Bool) {
  staff.send(Server.people.set_disabled(id_of(staff, name), is_disabled))
}
