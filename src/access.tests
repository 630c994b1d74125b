import calls { Edit, Seen }
import server/access_test { Customer }
import server/scenarios { Reply, TestClient, anonymous }
import server/two_worlds
import ../share/amounts { Quantity }
import ./account { joined, signed_in }
import ./board
import ./deciding
import ./giving
import ./good { Note }
import ./goods { Details }
import ./main { play }
import ./moves { Standing }
import ./offer { Terms }
import ./people { id_of, invited }
import ./offers
import ./rivals
import ./testing/samples { june, rice }
import ./testing/steps {
  accept_now, approve_with, ask_now, change_terms, item_of, item_seen_by, offer_of, seen_by,
  staff_with_rice,
}

// This fails if a user can see or change what's another's, or use what's only for staff. It finds
// each export by itself. What the app is meant to share is listed here.
test "each route keeps users apart" with scenarios {
  set_time_limit(5m)
  access_test.run(play, set_up_users, [
    :shared("/_calls/account/join"),
    :shared("/_calls/reset/*"),
    :shared("/_calls/board/*"),
    :shared_input("POST /_calls/giving/make_offer", "seen.good_id"),  // Anyone may offer any good.
  ])
}

// The test above lets a `:shared` route send anything. This one plays a scene twice, changing only
// a secret, and fails if any route then sends an outsider something different.
test "only staff can tell what a member's email address is" with scenarios {
  set_time_limit(5m)
  two_worlds.run(play, worlds => {
    ((admin, rice_id), (bo, _)) = (staff_with_rice(), invited("bo"))
    _ = worlds.secretly_either(
      owner: admin,
      outsiders: [bo, anonymous()],
      () => admin.post_call(Server.people.invite("Ann", "ann@example.com", :donor)),
      () => admin.post_call(Server.people.invite("Ann", "amy@example.com", :donor)),
    )

    id = offer_of(bo, rice_id, 100, june)
    for outsider in [bo, anonymous()] { _ = outsider.post_call(Server.rivals.list(id, 100)) }
  })
}

test "nobody else can tell what a donor has offered" with scenarios {
  set_time_limit(5m)
  two_worlds.run(play, worlds => {
    ((admin, rice_id), ann, (bo, _)) = (staff_with_rice(), joined("ann"), invited("bo"))
    small = Terms { quantity: 20, use_by: june, note: "Dented boxes" }
    large = Terms {
      quantity: 900,
      use_by: june + 1,
      collection_cost: 75,
      note: "We're closing down",
    }

    _ = worlds.secretly_either(
      owner: ann,
      outsiders: [bo, anonymous()],
      () => ann.post_call(Server.giving.make_offer(item_seen_by(ann, rice_id), small)),
      () => ann.post_call(Server.giving.make_offer(item_seen_by(ann, rice_id), large)),
    )

    // The terms that this sends are right in just one world.
    anns = ann.send(Server.offers.list())[0].id
    (item, change) = (item_of(admin, anns), Edit.of(small, Terms { ..small, quantity: 10 }))
    seen = Seen.of(Standing { id: anns, revision: 1, quantity: small.quantity, value: none })
    id = offer_of(bo, rice_id, 100, june)
    for outsider in [bo, anonymous()] {
      _ = outsider.post_call(Server.giving.revise(anns, item, change))
      _ = outsider.post_call(Server.giving.revise_and_approve(seen, item, change))
      _ = outsider.post_call(Server.rivals.list(id, 100))
      _ = outsider.post_call(Server.account.rename(Edit.of("bo", "ann")))
    }
  })
}

// What only staff and an offer's donor may know. Each part differs between the two worlds.
data Haggle { offered: Quantity, asked: Quantity, note: Note, message: Note }

const modest = Haggle { offered: 70, asked: 50, note: "Dented boxes", message: "Our van is small." }
const grand = Haggle { offered: 900, asked: 650, note: "We're closing down", message: "Call Sam." }

// Returns the id of a new offer, of which staff are asking for less.
fn haggle_over(staff: TestClient, donor: TestClient, good_id: Str, haggle: Haggle) -> Text {
  terms = Terms { quantity: haggle.offered, use_by: june, note: haggle.note }
  id = donor.send(Server.giving.make_offer(item_seen_by(donor, good_id), terms))
  staff.send(Server.deciding.ask_for_less(seen_by(staff, id), haggle.asked, haggle.message))
  id
}

// One gift of 40 is approved, and another is accepted and arrives. The board shows those sizes, so
// they're the same in both worlds.
fn agree_gifts(staff: TestClient, donors: [TestClient], good_id: Str, haggle: Haggle) -> Reply {
  approved = haggle_over(staff, donors[0], good_id, haggle)
  staff.send(Server.deciding.ask_for_less(seen_by(staff, approved), 40, haggle.message))
  donors[0].send(Server.giving.approve(seen_by(donors[0], approved)))

  terms = Terms { quantity: 40, use_by: june, note: haggle.note }
  accepted = donors[1].send(Server.giving.make_offer(item_seen_by(donors[1], good_id), terms))
  staff.send(Server.deciding.accept(seen_by(staff, accepted), haggle.message))
  staff.post_call(Server.deciding.set_received(seen_by(staff, accepted), true))
}

// These guesses are right in just one world, so a refusal that came after comparing them would
// tell.
fn guess(staff: TestClient, outsiders: [TestClient]) {
  terms = Terms { quantity: modest.offered, use_by: june, note: modest.note }
  for summary in staff.send(Server.offers.list()) {
    seen = Seen.of(Standing { id: summary.id, revision: 2, quantity: modest.asked, value: none })
    item = item_of(staff, summary.id)
    for outsider in outsiders {
      for call in [
        Server.giving.approve(seen),
        Server.giving.keep_whole(seen),
        Server.giving.withdraw(seen),
        Server.deciding.set_received(seen, true),
        Server.deciding.cancel(seen),
      ] {
        _ = outsider.post_call(call)
      }

      _ = outsider.post_call(Server.giving.revise(summary.id, item, Edit.of(terms, terms)))
      fewer = Edit.of(terms, Terms { ..terms, quantity: modest.asked })
      _ = outsider.post_call(Server.giving.revise_and_approve(seen, item, fewer))
      _ = outsider.post_call(Server.rivals.list(summary.id, modest.asked))
    }
  }

  for outsider in outsiders {
    _ = outsider.post_call(Server.account.rename(Edit.of("bo", "ann")))
  }
}

// An outsider's own offers are valued after the secret ones, so they have one agreed and one open.
fn compete(staff: TestClient, outsider: TestClient, good_id: Str) {
  id = offer_of(outsider, good_id, 100, june)
  ask_now(staff, id, 60)
  outsider.send(Server.giving.approve(seen_by(outsider, id)))
  _ = offer_of(outsider, good_id, 300, june)
}

test "nobody else can tell who gave an agreed gift, or what was said and asked for on the way"
    with scenarios {
  set_time_limit(10m)
  two_worlds.run(play, worlds => {
    ((admin, rice_id), (bo, _)) = (staff_with_rice(), invited("bo"))
    (ann, cy, di) = (joined("ann"), joined("cy"), joined("di"))
    _ = worlds.secretly_either(
      owner: admin,
      outsiders: [bo, anonymous()],
      () => agree_gifts(admin, [ann, ann], rice_id, modest),
      () => agree_gifts(admin, [cy, di], rice_id, grand),
    )

    guess(admin, [bo, anonymous()])
    compete(admin, bo, rice_id)
  })
}

// Leaves one offer declined, one fallen through, and one of which staff are asking for less.
fn agree_nothing(staff: TestClient, donor: TestClient, good_id: Str, haggle: Haggle) -> Reply {
  declined = haggle_over(staff, donor, good_id, haggle)
  staff.send(Server.deciding.decline(seen_by(staff, declined), haggle.message))

  canceled = haggle_over(staff, donor, good_id, haggle)
  donor.send(Server.giving.approve(seen_by(donor, canceled)))
  staff.send(Server.deciding.cancel(seen_by(staff, canceled)))
  donor.post_call(Server.offers.one(haggle_over(staff, donor, good_id, haggle)))
}

test "nobody else can tell what staff are asking for, or what they said of an offer that has ended"
    with scenarios {
  set_time_limit(10m)
  two_worlds.run(play, worlds => {
    ((admin, rice_id), ann, (bo, _)) = (staff_with_rice(), joined("ann"), invited("bo"))
    _ = worlds.secretly_either(
      owner: ann,
      outsiders: [bo, anonymous()],
      () => agree_nothing(admin, ann, rice_id, modest),
      () => agree_nothing(admin, ann, rice_id, grand),
    )

    guess(admin, [bo, anonymous()])
    compete(admin, bo, rice_id)
  })
}

// The board shows the gift's size and value, so those are the same in both worlds.
fn take_months(staff: TestClient, donor: TestClient, good_id: Str, haggle: Haggle) -> Reply {
  id = haggle_over(staff, donor, good_id, haggle)
  ask_now(staff, id, 40)
  donor.post_call(Server.giving.approve(seen_by(donor, id)))
}

test "a donor can't tell whose offer has put their request on hold, or what it was" with scenarios {
  set_time_limit(10m)
  two_worlds.run(play, worlds => {
    ((admin, rice_id), ann, cy, (bo, _)) =
      (staff_with_rice(), joined("ann"), joined("cy"), invited("bo"))
    id = offer_of(bo, rice_id, 500, june)
    ask_now(admin, id, 300)
    _ = worlds.secretly_either(
      owner: admin,
      outsiders: [bo],
      () => take_months(admin, ann, rice_id, modest),
      () => take_months(admin, cy, rice_id, grand),
    )

    expect bo.post_call(Server.giving.approve(seen_by(bo, id))).contains("Our needs have changed")
    guess(admin, [bo])
  })
}

// List what a lower role may use after `except`, so that a route that's added later is refused too.
const only_for_admins = """
  /_calls/people/* except /_calls/people/list /_calls/people/invite /_calls/people/withdraw
  /_calls/people/set_disabled /_calls/people/email_of /_calls/people/disabled_ids
  """

// This is called for each of two users, on one server. If the test can't make an export work, it
// prints a line to add here, and a release waits for that.
fn set_up_users(name: Str) -> Customer {
  (user, signed_out, admin) = (joined(name), joined("old-{name}"), signed_in("admin"))
  expect signed_out.post("/_calls/sign_out", "").status() == 204
  ((clerk, _), (leaver, leaver_id)) =
    (invited("clerk-{name}", :staff), invited("left-{name}", :staff))
  make_offers(user, name, admin)
  admin.send(Server.people.invite("Guest", "guest-{name}@example.com", :donor))
  admin.send(Server.people.withdraw(id_of(admin, "guest-{name}")))
  Customer {
    people: [user],
    staff: [copy admin, copy clerk],  // They may see every user's data.
    staff_only: [
      "/_calls/people/*", "/_calls/goods/*", "/_calls/deciding/*", "/_calls/rivals/*",
      "/_calls/savings/*", "/savings.csv", "/_calls/storeroom/*", "/storeroom.csv",
    ],
    refused: [(signed_out, "/_calls/account/my_name"), (clerk, only_for_admins)],
    leavers: [(leaver, admin.new_call(Server.people.set_disabled(leaver_id, true)))],
  }
}

// Leaves an offer at each stage that has moves. Each donor's are for a good of their own, since a
// gift that's agreed is meant to change the estimates for that good.
fn make_offers(donor: TestClient, name: Str, staff: TestClient) {
  listed = staff.send(Server.board.overview()).goods.size
  good_id = staff.send(Server.goods.add(Details { ..rice(), name: "Good {listed}" }))

  // Each of these reaches June. The test can't copy a `Seen` whose list of months has changed
  // length.
  terms = Terms { quantity: 210, use_by: june, note: "From {name}" }
  offering = Server.giving.make_offer(item_seen_by(donor, good_id), terms)
  _ = donor.send(offering)
  ask_now(staff, donor.send(offering), 80)
  accept_now(staff, donor.send(offering))

  answered = donor.send(offering)
  ask_now(staff, answered, 80)
  donor.send(Server.giving.keep_whole(seen_by(donor, answered)))
  ask_now(staff, answered, 85)
  donor.send(Server.giving.approve(seen_by(donor, answered)))

  // This is small, so that the open offers still reach June.
  changed = donor.send(offering)
  change_terms(donor, changed, Terms { ..terms, quantity: 220 })
  ask_now(staff, changed, 2)
  approve_with(donor, changed, Terms { ..terms, quantity: 2 })

  // Those gifts have put the first request on hold, so this is the one that can be approved.
  ask_now(staff, donor.send(offering), 80)
}
