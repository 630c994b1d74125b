import server/access_test { Customer }
import server/scenarios { TestClient, anonymous }
import server/two_worlds
import ./account { joined, signed_in }
import ./board
import ./deciding { accept_now, ask_now, seen_by }
import ./giving { june, offer_of }
import ./goods { Details, rice, staff_with_rice }
import ./main { play }
import ./offer { Terms }
import ./people { id_of, invited }

// This fails if a user can see or change what's another's, or use what's only for staff. It finds
// each export by itself. What the app is meant to share is listed here.
test "each route keeps users apart" with scenarios {
  set_time_limit(5m)
  access_test.run(play, set_up_users, [
    :shared("/_calls/account/join"),
    :shared("/_calls/reset/*"),
    :shared("/_calls/board/*"),
    :shared_input("POST /_calls/giving/make_offer", "good_id"),  // Anyone may offer any good.
  ])
}

// The test above lets a `:shared` route send anything. This one plays a scene twice, changing only
// a secret, and fails if any route then sends an outsider something different.
test "only staff can tell what a member's email address is" with scenarios {
  set_time_limit(5m)
  two_worlds.run(play, worlds => {
    ((admin, rice_id), (bo, _)) = (staff_with_rice(), invited("bo"))
    _ = worlds.secretly_either(
      owner: admin,
      outsiders: [bo, anonymous()],
      () => admin.post_call(Server.people.invite("Ann", "ann@example.com", :donor)),
      () => admin.post_call(Server.people.invite("Ann", "amy@example.com", :donor)),
    )

    _ = offer_of(bo, rice_id, 100, june)
  })
}

test "nobody else can tell what a donor has offered" with scenarios {
  set_time_limit(5m)
  two_worlds.run(play, worlds => {
    ((_, rice_id), ann, (bo, _)) = (staff_with_rice(), joined("ann"), invited("bo"))
    small = Terms { quantity: 20, use_by: june, note: "Dented boxes" }
    large = Terms {
      quantity: 900,
      use_by: june + 1,
      collection_cost: 75,
      note: "We're closing down",
    }

    _ = worlds.secretly_either(
      owner: ann,
      outsiders: [bo, anonymous()],
      () => ann.post_call(Server.giving.make_offer(rice_id, small)),
      () => ann.post_call(Server.giving.make_offer(rice_id, large)),
    )

    _ = offer_of(bo, rice_id, 100, june)
  })
}

// List what a lower role may use after `except`, so that a route that's added later is refused too.
const only_for_admins = """
  /_calls/people/* except /_calls/people/list /_calls/people/invite /_calls/people/withdraw
  /_calls/people/set_disabled /_calls/people/email_of
  """

// This is called for each of two users, on one server. If the test can't make an export work, it
// prints a line to add here, and a release waits for that.
fn set_up_users(name: Str) -> Customer {
  (user, signed_out, admin) = (joined(name), joined("old-{name}"), signed_in("admin"))
  expect signed_out.post("/_calls/sign_out", "").status() == 204
  ((clerk, _), (leaver, leaver_id)) =
    (invited("clerk-{name}", :staff), invited("left-{name}", :staff))
  make_offers(user, name, admin)
  admin.send(Server.people.invite("Guest", "guest-{name}@example.com", :donor))
  admin.send(Server.people.withdraw(id_of(admin, "guest-{name}")))
  Customer {
    people: [user],
    staff: [copy admin, copy clerk],  // They may see every user's data.
    staff_only: [
      "/_calls/people/*", "/_calls/goods/*", "/_calls/deciding/*", "/_calls/rivals/*",
      "/_calls/savings/*", "/savings.csv",
    ],
    refused: [(signed_out, "/_calls/account/my_name"), (clerk, only_for_admins)],
    leavers: [(leaver, admin.new_call(Server.people.set_disabled(leaver_id, true)))],
  }
}

// Leaves an offer at each stage that has moves. Each donor's are for a good of their own, since a
// gift that's agreed is meant to change the estimates for that good.
fn make_offers(donor: TestClient, name: Str, staff: TestClient) {
  listed = staff.send(Server.board.overview()).goods.size
  good_id = staff.send(Server.goods.add(Details { ..rice(), name: "Good {listed}" }))
  offering =
    Server.giving.make_offer(good_id, Terms { quantity: 90, use_by: june, note: "From {name}" })
  _ = donor.send(offering)
  ask_now(staff, donor.send(offering), 80)
  accept_now(staff, donor.send(offering))

  answered = donor.send(offering)
  ask_now(staff, answered, 80)
  donor.send(Server.giving.keep_whole(seen_by(donor, answered)))
  ask_now(staff, answered, 85)
  donor.send(Server.giving.approve(seen_by(donor, answered)))
}
