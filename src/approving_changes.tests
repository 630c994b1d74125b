// While staff are asking for less, a change to just that quantity is the donor's approval.
import calls { Edit }
import server/scenarios { TestClient, anonymous, kill, start }
import ../share/amounts { Money }
import ./account { joined, signed_in }
import ./board
import ./deciding { accept_now, ask_now, let_a_month_pass, race, seen_by }
import ./giving { april, change_terms, june, may, offer_of, summary_of }
import ./goods { Details, change_good, rice }
import ./holds { Request, request_for_300 }
import ./main { play }
import ./offer { Terms }
import ./offers
import ./pushing_back { december, gift_from }
import ./storeroom { rice_rows }
import ../share/months

with scenarios

const offered = Terms { quantity: 500, use_by: june, collection_cost: 40 }
const asked_for = Terms { ..offered, quantity: 300 }
const from_bay_2 = Terms { ..asked_for, collection_cost: 25, note: "Bay 2" }
const september = months.of(2027, 9)

const not_at_once =
  "This can no longer be agreed at once. If you save it again, staff will decide on it."

pub fn approve_with(donor: TestClient, id: Str, terms: Terms) {
  change = Edit.of(donor.send(Server.offers.one(id)).terms, terms)
  _ = donor.send(Server.giving.revise_and_approve(seen_by(donor, id), change))
}

// The stage, the number that's shown as offered, and the saving.
fn outcome(client: TestClient, id: Str) -> (Text, Int, Money?) {
  summary = summary_of(client, id)
  (summary.stage.name, summary.offered, summary.saving)
}

fn expect_untouched(ann: TestClient, id: Str) {
  review = ann.send(Server.offers.one(id))
  expect review.terms == offered and review.history.last()?.move == :ask(review.summary.quantity)
}

test "a gift that's approved with a change can't be changed again, and can arrive" {
  play(() => {
    Request { staff, ann, id, .. } = request_for_300()
    approve_with(ann, id, asked_for)
    expect outcome(staff, id) == ("agreed", 300, 1085)
    expect change_terms(ann, id, from_bay_2) fails e
      and e.message == "This gift has already been agreed."
    expect approve_with(ann, id, each(from_bay_2, asked_for)) fails e
      and e.message == "This gift has already been agreed."
    staff.send(Server.deciding.set_received(seen_by(staff, id), true))
    expect outcome(staff, id) == ("received", 300, 1085)
  })
}

test "a gift is planned by the date that was saved with its approval" {
  play(() => {
    Request { staff, ann, rice_id, id } = request_for_300()
    approve_with(ann, id, Terms { ..asked_for, use_by: september })
    expect outcome(staff, id) == ("agreed", 300, 1085)
    expect rice_rows(staff).filter(it => it.contains(",ann,"))
      == [4, 5, 6].map(month => "2027-0{month},use,100,ann,2027-09")
    bos = summary_of(staff, offer_of(joined("bo"), rice_id, 300, june))
    expect bos.used == 300 and bos.saving == 900
  })
}

test "only the donor approves with a change, and only the number that's asked for" {
  play(() => {
    Request { staff, ann, id, .. } = request_for_300()
    approving = Server.giving.revise_and_approve(seen_by(ann, id), Edit.of(offered, from_bay_2))
    expect staff.send(approving) fails e and e.kind is :forbidden
    expect joined("bo").send(approving) fails e and e.kind is :not_found
    for quantity in [299, 301, 500] {
      expect approve_with(ann, id, Terms { ..asked_for, quantity, collection_cost: 0 }) fails e
        and e.message == not_at_once
    }

    expect_untouched(ann, id)
    ann.send(Server.giving.keep_whole(seen_by(ann, id)))
    expect approve_with(ann, id, from_bay_2) fails e and e.message == not_at_once
  })
}

test "details that would save less than when staff asked are no approval, and go to staff" {
  play(() => {
    Request { staff, ann, id, .. } = request_for_300()
    (terms, cents) = each(
      (Terms { ..asked_for, collection_cost: 40.01 }, 1084_99),
      (Terms { ..asked_for, collection_cost: 5000 }, -3875_00),
      (Terms { ..asked_for, use_by: may, collection_cost: 0 }, 725_00),
    )

    expect approve_with(ann, id, terms) fails e and e.message == not_at_once
    expect_untouched(ann, id)
    change_terms(ann, id, terms)
    expect outcome(staff, id) == ("waiting", 300, Money.units(cents))
  })
}

// Bo takes 20 of April. With a later date all of Ann's is used, but it costs $15 more to store.
test "a change approves a request that's on hold only if it brings the saving back" {
  play(() => {
    Request { staff, ann, rice_id, id } = request_for_300()
    _ = gift_from(staff, joined("bo"), rice_id, 20, april)
    expect summary_of(staff, id).stage is :held
    later = Terms { ..asked_for, use_by: december, collection_cost: 25 }
    for terms in [asked_for, Terms { ..later, collection_cost: 25.01 }] {
      expect approve_with(ann, id, terms) fails e and e.message == not_at_once
    }

    approve_with(ann, id, later)
    expect outcome(staff, id) == ("agreed", 300, 1085)
  })
}

test "a later date doesn't revive a request that has lapsed" {
  play(() => {
    id = request_for_300().id
    for _ in 0..3 { let_a_month_pass() }
    (ann, fresher) = (signed_in("ann"), Terms { ..asked_for, use_by: december })
    expect approve_with(ann, id, fresher) fails e and e.message == not_at_once
    change_terms(ann, id, fresher)
    expect outcome(ann, id) == ("waiting", 300, 1085)
  })
}

test "whatever refuses a change refuses one that approves, for the same reason" {
  play(() => {
    Request { staff, ann, rice_id, id } = request_for_300()
    var change = Edit.of(offered, from_bay_2)
    reason = match each(0..4) {
      0 => {
        change_good(staff, rice_id, Details { ..rice(), is_open: false })
        "no longer taking offers of this"
      }
      1 => {
        for cents in reverse 0..20 {
          change_terms(ann, id, Terms { ..offered, collection_cost: 40 + Money.units(cents) })
        }

        ask_now(staff, id, 300)
        "at most 20 times"
      }
      2 => {
        change = Edit.of(offered, Terms { ..from_bay_2, use_by: each(0, april - 1, april + 60) })
        "from next month to five years ahead"
      }
      else => {
        change = Edit.of(Terms { ..offered, note: "From a stale form" }, from_bay_2)
        "changed"
      }
    }

    seen = seen_by(ann, id)
    for call in [Server.giving.revise(id, change), Server.giving.revise_and_approve(seen, change)] {
      expect ann.send(call) fails e and e.message.contains(reason)
    }

    expect_untouched(ann, id)
    ann.send(Server.giving.approve(seen))
    expect outcome(staff, id) == ("agreed", 500, 1085)
  })
}

test "a plain save never agrees a gift, or ends a request that it would have approved" {
  play(() => {
    Request { ann, id, .. } = request_for_300()
    expect change_terms(ann, id, from_bay_2) fails e and e.message.contains("would approve it")
    expect_untouched(ann, id)
  })
}

test "an approval with a change counts once, even if the server crashes or its disk fails" {
  play(() => {
    Request { ann, id, .. } = request_for_300()
    approving = Server.giving.revise_and_approve(seen_by(ann, id), Edit.of(offered, from_bay_2))
    same_call = ann.with_header("idempotency-key", "approval")
    _ = simulate(() => same_call.post_call(approving))
    expect same_call.send(approving) == from_bay_2
    expect ann.send(approving) fails e and e.code == "changed_elsewhere"
    kill()
    start([])
    review = ann.send(Server.offers.one(id))
    expect review.terms == from_bay_2 and review.history.size == 4
    overview = anonymous().send(Server.board.overview())
    expect overview.gift_count == 1 and overview.saving == 1100
  })
}

test "when an approval with a change crosses with a decision, just one of them stands" {
  set_time_limit(5m)
  play(() => {
    Request { staff, ann, rice_id, id } = request_for_300()
    bos = offer_of(joined("bo"), rice_id, 300, june)
    approving = Server.giving.revise_and_approve(seen_by(ann, id), Edit.of(offered, from_bay_2))
    (deciding, if_first) = each(
      (Server.deciding.ask_for_less(seen_by(staff, id), 200), ("asked", 500, 735)),
      (Server.deciding.accept(seen_by(staff, bos)), ("held", 500, -265)),
    )

    replies = race(i => if i == 0 { ann.post_call(approving) } else { staff.post_call(deciding) })
    expect replies.map(it => it.status()).sorted() == [200, 400]
    (stage, quantity, dollars) = if replies[0].status() == 200 {
      ("agreed", 300, 1100)
    } else {
      if_first
    }

    expect outcome(staff, id) == (stage, quantity, Money.units(dollars * 100))
  })
}
