// A donor may make 100 offers in a day, and change each of them 20 times.
import calls
import tasks
import test_tabs
import server/scenarios { TestClient, hour, kill, move_clock, start }
import ./account { joined }
import ./deciding
import ./giving
import ./goods { Details }
import ./main { play }
import ./offer { Terms }
import ./offers
import ./testing/readings { summary_of }
import ./testing/samples { april, june, rice }
import ./testing/steps { ask_now, change_terms, item_seen_by, offer_of, seen_by, staff_with_rice }

with scenarios

const too_many_offers =
  "You can make at most 100 offers in a day. Please send this one after midnight UTC."

const too_many_changes =
  "An offer can be changed at most 20 times, so this one can't be changed again."

fn make_offers(donor: TestClient, good_id: Str, count: Size) -> List<Text> {
  offering =
    Server.giving.make_offer(item_seen_by(donor, good_id), Terms { quantity: 500, use_by: june })
  List.filled_by(count, _ => donor.send(offering))
}

test "a donor's 101st offer of a day is refused, across goods and whatever became of the others" {
  set_time_limit(2m)
  play(() => {
    ((staff, rice_id), ann) = (staff_with_rice(), joined("ann"))
    beans_id = staff.send(Server.goods.add(Details { ..rice(), name: "Beans" }))
    ids = make_offers(ann, rice_id, 99)

    // Neither a refused offer nor a change counts.
    expect offer_of(ann, rice_id, 10, april - 1) fails e and e.message.contains("from next month")
    change_terms(ann, ids[0], Terms { quantity: 400, use_by: june })
    _ = offer_of(ann, beans_id, 10, june)

    ann.send(Server.giving.withdraw(seen_by(ann, ids[0])))
    staff.send(Server.deciding.decline(seen_by(staff, ids[1])))
    ask_now(staff, ids[2], 300)
    ann.send(Server.giving.keep_whole(seen_by(ann, ids[2])))
    ask_now(staff, ids[2], 300)
    ann.send(Server.giving.approve(seen_by(ann, ids[2])))
    change_terms(ann, ids[3], Terms { quantity: 400, use_by: june })
    kill()
    start([])
    expect offer_of(ann, beans_id, 10, june) fails e and e.message == too_many_offers
    _ = offer_of(joined("bo"), rice_id, 10, june)
  })
}

// A scene starts just after 09:00 UTC.
test "a refused donor keeps what they typed, and can send it after midnight UTC" with test_tabs {
  set_time_limit(2m)
  play(() => {
    ((_, rice_id), ann) = (staff_with_rice(), joined("ann"))
    _ = make_offers(ann, rice_id, 100)
    move_clock(hour * 14 + 55m)
    tab = ann.open_tab("/goods/{rice_id}/offer")
    tab.type("How many bags", "77")
    tab.type("Use by the end of", "Jun 2027")
    tab.click("Send offer")
    expect tab.is_visible(too_many_offers) and tab.value("How many bags") == "77"

    move_clock(5m)
    tab.click("Send offer")
    expect tab.is_visible("ann offered 77 bags, to use by Jun 2027")
  })
}

test "offers that are sent at once don't get past the limit" {
  set_time_limit(2m)
  play(() => {
    ((_, rice_id), ann) = (staff_with_rice(), joined("ann"))
    _ = make_offers(ann, rice_id, 98)
    offering =
      Server.giving.make_offer(item_seen_by(ann, rice_id), Terms { quantity: 5, use_by: june })
    replies = simulate(only: [], () => tasks.map_index(4, _ => ann.post_call(offering)))
    expect replies.count(it => it.contains(too_many_offers)) == 2
    expect ann.send(Server.offers.list()).size == 100
  })
}

test "an offer's 21st change is refused, and the donor can still answer a request" with test_tabs {
  set_time_limit(2m)
  play(() => {
    ((staff, rice_id), ann) = (staff_with_rice(), joined("ann"))
    id = offer_of(ann, rice_id, 500, june)
    for quantity in 501..=520 {
      // Neither a refused change, nor saving the same terms, nor any other move counts.
      expect change_terms(ann, id, Terms { quantity, use_by: april - 1 }) fails _
      change_terms(ann, id, Terms { quantity, use_by: june })
      change_terms(ann, id, Terms { quantity, use_by: june })
      ask_now(staff, id, 300)
    }

    tab = ann.open_tab("/offers/{id}/edit")
    tab.type("How many bags", "900")
    tab.click("Save changes")
    expect tab.is_visible(too_many_changes) and tab.value("How many bags") == "900"
    expect summary_of(ann, id).offered == 520 and summary_of(ann, id).stage is :asked
    change_terms(ann, offer_of(ann, rice_id, 5, june), Terms { quantity: 6, use_by: june })

    ask_now(staff, id, 250)
    seen = seen_by(ann, id)
    (answer, stage) = each(
      (Server.giving.approve(seen), "agreed"),
      (Server.giving.keep_whole(seen), "waiting"),
      (Server.giving.withdraw(seen), "withdrawn"),
    )
    ann.send(answer)
    expect summary_of(ann, id).stage.name == stage
  })
}
