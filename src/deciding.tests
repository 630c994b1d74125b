import calls { Edit }
import tasks
import server/scenarios { kill, start }
import ./account { joined, signed_in }
import ./giving
import ./goods { Details }
import ./main { play }
import ./offer { Terms }
import ./offers
import ./people { id_of, invited }
import ./roles { Role }
import ./savings
import ./testing/readings { summary_of }
import ./testing/samples { april, june, may, rice }
import ./testing/steps {
  Asked, accept_now, ask_now, change_good, item_of, item_seen_by, offer_of, request_for_300,
  seen_by, staff_with_rice,
}
import ./testing/timing { let_a_month_pass, race }

with scenarios

test "gifts are credited in the order that they're agreed, and move up if one falls through" {
  play(() => {
    ((staff, rice_id), ann) = (staff_with_rice(), joined("ann"))
    (older, newer) = (offer_of(ann, rice_id, 200, june), offer_of(ann, rice_id, 260, june))
    accept_now(staff, newer)
    expect summary_of(staff, older).used == 40
    kill()
    start([])
    accept_now(staff, older)
    expect summary_of(staff, newer).used == 260 and summary_of(staff, older).used == 40

    staff.send(Server.deciding.cancel(seen_by(staff, newer)))
    expect summary_of(staff, newer).saving is none and summary_of(staff, older).used == 200
  })
}

test "a donor can't approve a number that staff have replaced, or one of their own" {
  play(() => {
    Asked { staff, ann, id, .. } = request_for_300()
    behind = seen_by(ann, id)
    ask_now(staff, id, 200)
    forged = Seen.of(Standing { ..seen_by(ann, id).value, quantity: 201 })
    for seen in [behind, forged] {
      expect ann.send(Server.giving.approve(seen)) fails e and e.code == "changed_elsewhere"
    }

    ann.send(Server.giving.approve(seen_by(ann, id)))
    expect summary_of(staff, id).stage is :agreed and summary_of(staff, id).quantity == 200
  })
}

test "each side can make only its own moves, and a stranger can make none" {
  play(() => {
    Asked { staff, ann, id, .. } = request_for_300()
    (bo, seen) = (joined("bo"), seen_by(staff, id))
    for call in [
      Server.giving.approve(seen),
      Server.giving.keep_whole(seen),
      Server.giving.withdraw(seen),
    ] {
      expect staff.send(call) fails e and e.message == "Only the donor can do that."
      expect bo.send(call) fails e and e.kind is :not_found
    }

    // It makes no difference if the donor has joined the staff.
    (role, refusal) = each(
      (Role.donor, "You don't have permission to do that."),
      (Role.staff, "You can't decide on your own offer."),
    )
    staff.send(Server.people.set_role(id_of(staff, "ann"), role))
    for call in [
      Server.deciding.accept(seen),
      Server.deciding.ask_for_less(seen, 5),
      Server.deciding.decline(seen),
      Server.deciding.set_received(seen, true),
      Server.deciding.cancel(seen),
    ] {
      expect ann.send(call) fails e and e.message == refusal
      expect bo.send(call) fails e and e.kind is :forbidden
    }
  })
}

test "when two staff accept rival offers at once, one is told that the figures have changed" {
  set_time_limit(5m)
  play(() => {
    ((admin, rice_id), (sam, _), ann) = (staff_with_rice(), invited("sam", :staff), joined("ann"))
    staff = [admin, sam]
    ids = staff.map(_ => offer_of(ann, rice_id, 200, may))
    accepts = ids.map(id => Server.deciding.accept(seen_by(admin, id)))
    replies = race(i => staff[i].post_call(accepts[i]))
    expect replies.count(it => it.status() == 200) == 1
    expect replies.count(it => it.contains("What this offer would save has changed")) == 1
    for i, id in ids {
      after = summary_of(ann, id)
      expect (replies[i].status(), after.stage, after.used) is (200, :agreed, some(200))
        | (400, :waiting, some(0))
    }
  })
}

test "when an approval crosses with a new request, just one of them stands" {
  set_time_limit(5m)
  play(() => {
    Asked { staff, ann, id, .. } = request_for_300()
    approving = Server.giving.approve(seen_by(ann, id))
    asking = Server.deciding.ask_for_less(seen_by(staff, id), 200)
    replies = race(i => if i == 0 { ann.post_call(approving) } else { staff.post_call(asking) })
    expect replies.count(it => it.status() == 200) == 1
    expect replies.count(it => it.contains("This offer has changed since you saw it")) == 1

    after = summary_of(ann, id)
    expect (replies[0].status(), after.stage, after.quantity) is (200, :agreed, 300)
      | (400, :asked, 200)
  })
}

test "when two donors approve at once, one is held, and asking again credits the need only once" {
  set_time_limit(5m)
  play(() => {
    ((staff, rice_id), donors) = (staff_with_rice(), [joined("ann"), joined("bo")])
    ids = donors.map(donor => offer_of(donor, rice_id, 500, may))
    for id in ids { ask_now(staff, id, 150) }
    approvals = [0, 1].map(i => Server.giving.approve(seen_by(donors[i], ids[i])))
    replies = race(i => donors[i].post_call(approvals[i]))
    expect replies.count(it => it.status() == 200) == 1
    late = replies.find_where(it => it.contains("Our needs have changed")) else panic("one is held")

    ask_now(staff, ids[late], 150)
    donors[late].send(Server.giving.approve(seen_by(donors[late], ids[late])))
    expect staff.send(Server.savings.report()).map(it => (it.used, it.unused))
      == [(150, 0), (50, 100)]
  })
}

test "when an acceptance crosses with new terms, staff aren't held to terms that they didn't see" {
  set_time_limit(5m)
  play(() => {
    ((staff, rice_id), ann) = (staff_with_rice(), joined("ann"))
    id = offer_of(ann, rice_id, 200, may)
    free = Terms { quantity: 200, use_by: may }
    accepting = Server.deciding.accept(seen_by(staff, id))
    revising = Server.giving.revise(
      id,
      item_of(ann, id),
      Edit.of(free, Terms { ..free, collection_cost: 900 }),
    )
    replies = race(i => if i == 0 { staff.post_call(accepting) } else { ann.post_call(revising) })
    expect replies.count(it => it.status() == 200) == 1

    after = ann.send(Server.offers.one(id))
    expect (replies[0].status(), after.summary.stage, after.terms == free) is (200, :agreed, true)
      | (400, :waiting, false)
  })
}

test "when a good's first offer crosses with a new unit, just one of them stands" {
  set_time_limit(5m)
  play(() => {
    ((staff, rice_id), ann) = (staff_with_rice(), joined("ann"))
    terms = Terms { quantity: 200, use_by: may }
    offering = Server.giving.make_offer(item_seen_by(ann, rice_id), terms)
    editing = Server.goods.update(rice_id, Edit.of(rice(), Details { ..rice(), unit: "pallets" }))
    replies = race(i => if i == 0 { ann.post_call(offering) } else { staff.post_call(editing) })
    expect replies.count(it => it.status() == 200) == 1

    offer_count = ann.send(Server.offers.list()).size
    unit = copy staff.send(Server.goods.details(rice_id)).unit
    expect (replies[0].status(), offer_count, unit[..]) is (200, 1, "bags") | (400, 0, "pallets")
  })
}

test "an approval is saved once, even if the server crashes or its disk fails" {
  play(() => {
    Asked { staff, ann, id, .. } = request_for_300()
    approving = Server.giving.approve(seen_by(ann, id))
    same_call = ann.with_header("idempotency-key", "approval")
    _ = simulate(() => same_call.post_call(approving))
    same_call.send(approving)
    kill()
    start([])
    expect seen_by(ann, id).value.revision == 3
    expect summary_of(staff, id).stage is :agreed and summary_of(staff, id).used == 300
  })
}

test "as months pass, an open offer lapses and an agreed gift keeps its credit" {
  play(() => {
    ((staff, rice_id), ann) = (staff_with_rice(), joined("ann"))
    (gift, late) = (offer_of(ann, rice_id, 300, june), offer_of(ann, rice_id, 500, april))
    ask_now(staff, late, 100)
    accept_now(staff, gift)
    approving = Server.giving.approve(seen_by(ann, late))
    let_a_month_pass()

    (staff_later, ann_later) = (signed_in("admin"), signed_in("ann"))
    expect ann_later.send(approving) fails e and e.message.contains("lapsed")
    expect summary_of(ann_later, late).stage is :lapsed and summary_of(ann_later, gift).used == 300

    // April has begun, so only May and June are cut.
    change_good(staff_later, rice_id, Details { ..rice(), monthly_use: 10 })
    expect summary_of(ann_later, gift).used == 120
  })
}
