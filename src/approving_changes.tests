// While staff are asking for less, a change to just that quantity is the donor's approval.
import calls { Edit }
import test_tabs { BrowserTab, css }
import server/scenarios { TestClient, anonymous, becomes_true, kill, start, wait }
import ../share/amounts { Money, Prices }
import ./account { joined, signed_in }
import ./board
import ./deciding
import ./giving
import ./goods { Details }
import ./main { play }
import ./offer { Terms }
import ./offers
import ./testing/readings { headline, outcome, rice_rows, summary_of }
import ./testing/samples { april, december, june, may, rice, september }
import ./testing/steps {
  Asked, accept_now, approve_with, ask_now, change_good, change_terms, gift_from, item_of, offer_of,
  request_for_300, seen_by, staff_with_rice,
}
import ./testing/timing { let_a_month_pass, race }

with scenarios

const offered = Terms { quantity: 500, use_by: june, collection_cost: 40 }
const asked_for = Terms { ..offered, quantity: 300 }
const from_bay_2 = Terms { ..asked_for, collection_cost: 25, note: "Bay 2" }

const not_at_once =
  "This can no longer be agreed at once. If you save it again, staff will decide on it."

const costs_more =
  "That's more to collect than the $40.00 that we saw when we asked, so staff will decide afresh."

fn expect_untouched(ann: TestClient, id: Str) {
  review = ann.send(Server.offers.one(id))
  expect review.terms == offered and review.history.last()?.move == :ask(review.summary.quantity)
}

test "a gift that's approved with a change can't be changed again, and can arrive" {
  play(() => {
    Asked { staff, ann, id, .. } = request_for_300()
    approve_with(ann, id, asked_for)
    expect outcome(staff, id) == "agreed: 300 used of 300 offered, saving 1085.00"
    expect change_terms(ann, id, from_bay_2) fails e
      and e.message == "This gift has already been agreed."
    expect approve_with(ann, id, each(from_bay_2, asked_for)) fails e
      and e.message == "This gift has already been agreed."
    staff.send(Server.deciding.set_received(seen_by(staff, id), true))
    expect outcome(staff, id) == "received: 300 used of 300 offered, saving 1085.00"
  })
}

test "a gift is planned by the date that was saved with its approval" {
  play(() => {
    Asked { staff, ann, rice_id, id } = request_for_300()
    approve_with(ann, id, Terms { ..asked_for, use_by: september })
    expect outcome(staff, id) == "agreed: 300 used of 300 offered, saving 1085.00"
    expect rice_rows(staff).filter(it => it.contains(",ann,"))
      == [4, 5, 6].map(month => "2027-0{month},use,100,ann,2027-09")
    bos = summary_of(staff, offer_of(joined("bo"), rice_id, 300, june))
    expect bos.used == 300 and bos.saving == 900
  })
}

test "only the donor approves with a change, and only the number that's asked for" {
  play(() => {
    Asked { staff, ann, id, .. } = request_for_300()
    approving = Server.giving.revise_and_approve(
      seen_by(ann, id),
      item_of(ann, id),
      Edit.of(offered, from_bay_2),
    )
    expect staff.send(approving) fails e and e.kind is :forbidden
    expect joined("bo").send(approving) fails e and e.kind is :not_found
    for quantity in [299, 301, 500] {
      expect approve_with(ann, id, Terms { ..asked_for, quantity, collection_cost: 0 }) fails e
        and e.message == not_at_once
    }

    expect_untouched(ann, id)
    ann.send(Server.giving.keep_whole(seen_by(ann, id)))
    expect approve_with(ann, id, from_bay_2) fails e and e.message == not_at_once
  })
}

// Ann can't approve with these terms, and saving them puts her offer back before staff.
fn expect_goes_to_staff(asked: Asked, terms: Terms, as_valued: Str) {
  Asked { staff, ann, id, .. } = asked
  expect approve_with(ann, id, terms) fails e and e.message == not_at_once
  expect_untouched(ann, id)
  change_terms(ann, id, terms)
  expect outcome(staff, id) == "waiting: {as_valued}"
}

test "a sooner date that would save less than when staff asked is no approval, and goes to staff" {
  play(() => {
    (use_by, as_valued) = each(
      (may, "200 used of 300 offered, saving 725.00"),
      (april, "100 used of 300 offered, saving 350.00"),
    )

    terms = Terms { ..asked_for, use_by, collection_cost: 0 }
    expect_goes_to_staff(request_for_300(), terms, as_valued)
  })
}

test "a higher collection cost is no approval, and goes to staff" {
  play(() => {
    (terms, as_valued) = each(
      (Terms { ..asked_for, collection_cost: 40.01 }, "300 used of 300 offered, saving 1084.99"),
      (Terms { ..asked_for, collection_cost: 5000 }, "300 used of 300 offered, saving -3875.00"),
    )

    expect_goes_to_staff(request_for_300(), terms, as_valued)
  })
}

// Bo takes 20 of April. With a later date all of Ann's is used, but it costs $15 more to store.
test "a change approves a request that's on hold only if it brings the saving back" {
  play(() => {
    Asked { staff, ann, rice_id, id } = request_for_300()
    _ = gift_from(staff, joined("bo"), rice_id, 20, april)
    expect summary_of(staff, id).stage is :held
    later = Terms { ..asked_for, use_by: december, collection_cost: 25 }
    for terms in [asked_for, Terms { ..later, collection_cost: 25.01 }] {
      expect approve_with(ann, id, terms) fails e and e.message == not_at_once
    }

    approve_with(ann, id, later)
    expect outcome(staff, id) == "agreed: 300 used of 300 offered, saving 1085.00"
  })
}

test "a later date doesn't revive a request that has lapsed" {
  play(() => {
    id = request_for_300().id
    for _ in 0..3 { let_a_month_pass() }
    (ann, fresher) = (signed_in("ann"), Terms { ..asked_for, use_by: december })
    expect approve_with(ann, id, fresher) fails e and e.message == not_at_once
    change_terms(ann, id, fresher)
    expect outcome(ann, id) == "waiting: 300 used of 300 offered, saving 1085.00"
  })
}

test "whatever refuses a change refuses one that approves, for the same reason" {
  play(() => {
    Asked { staff, ann, rice_id, id } = request_for_300()
    var change = Edit.of(offered, from_bay_2)
    reason = match each(0..4) {
      0 => {
        change_good(staff, rice_id, Details { ..rice(), is_open: false })
        "no longer taking offers of this"
      }
      1 => {
        for cents in reverse 0..20 {
          change_terms(ann, id, Terms { ..offered, collection_cost: 40 + Money.units(cents) })
        }

        ask_now(staff, id, 300)
        "at most 20 times"
      }
      2 => {
        change = Edit.of(offered, Terms { ..from_bay_2, use_by: each(0, april - 1, april + 60) })
        "from next month to five years ahead"
      }
      else => {
        change = Edit.of(Terms { ..offered, note: "From a stale form" }, from_bay_2)
        "changed"
      }
    }

    (seen, item) = (seen_by(ann, id), item_of(ann, id))
    for call in [
      Server.giving.revise(id, item, change),
      Server.giving.revise_and_approve(seen, item, change),
    ] {
      expect ann.send(call) fails e and e.message.contains(reason)
    }

    expect_untouched(ann, id)
    ann.send(Server.giving.approve(seen))
    expect outcome(staff, id) == "agreed: 300 used of 500 offered, saving 1085.00"
  })
}

test "a plain save never agrees a gift, or ends a request that it would have approved" {
  play(() => {
    Asked { ann, id, .. } = request_for_300()
    expect change_terms(ann, id, from_bay_2) fails e and e.message.contains("would approve it")
    expect_untouched(ann, id)
  })
}

test "an approval with a change counts once, even if the server crashes or its disk fails" {
  play(() => {
    Asked { ann, id, .. } = request_for_300()
    approving = Server.giving.revise_and_approve(
      seen_by(ann, id),
      item_of(ann, id),
      Edit.of(offered, from_bay_2),
    )
    same_call = ann.with_header("idempotency-key", "approval")
    _ = simulate(() => same_call.post_call(approving))
    expect same_call.send(approving) == from_bay_2
    expect ann.send(approving) fails e and e.code == "changed_elsewhere"
    kill()
    start([])
    review = ann.send(Server.offers.one(id))
    expect review.terms == from_bay_2 and review.history.size == 4
    overview = anonymous().send(Server.board.overview())
    expect overview.gift_count == 1 and overview.saving == 1100
  })
}

test "when an approval with a change crosses with a decision, just one of them stands" {
  set_time_limit(5m)
  play(() => {
    Asked { staff, ann, rice_id, id } = request_for_300()
    bos = offer_of(joined("bo"), rice_id, 300, june)
    approving = Server.giving.revise_and_approve(
      seen_by(ann, id),
      item_of(ann, id),
      Edit.of(offered, from_bay_2),
    )
    (deciding, if_first) = each(
      (
        Server.deciding.ask_for_less(seen_by(staff, id), 200),
        "asked: 200 used of 500 offered, saving 735.00",
      ),
      (Server.deciding.accept(seen_by(staff, bos)), "held: 0 used of 500 offered, saving -265.00"),
    )

    replies = race(i => if i == 0 { ann.post_call(approving) } else { staff.post_call(deciding) })
    expect replies.map(it => it.status()).sorted() == [200, 400]
    approved = "agreed: 300 used of 300 offered, saving 1100.00"
    expect outcome(staff, id) == if replies[0].status() == 200 { approved } else { if_first }
  })
}

// ## Through the page

fn button(tab: BrowserTab) -> Text { tab.texts(css("form .primary")).join(", ") }

fn form_with(donor: TestClient, id: Str, quantity: Str) -> BrowserTab {
  tab = donor.open_tab("/offers/{id}/edit")
  tab.type("How many bags", quantity)
  tab
}

test "a donor approves 300 bags with a new collection cost and a note" with test_tabs {
  play(() => {
    Asked { staff, ann, id, .. } = request_for_300()
    tab = ann.open_tab("/offers/{id}")
    tab.click("Change offer")
    expect tab.has_text(css("hgroup"), "We've asked for 300 bags.")
    expect button(tab) == "Save changes"
    tab.type("How many bags", "300")
    tab.type("Collection cost ($)", "25")
    tab.type("Anything else we should know (optional)", "Bay 2")
    expect button(tab) == "Approve 300 bags" and tab.count(css("form .warning")) == 0
    tab.set_network(each(:ok, :lost_request(1), :lost_reply(1), :repeat(5s)))
    tab.click("Approve 300 bags")
    wait(45s)

    expect tab.is_visible("300 bags agreed") and headline(tab) == ["$1,100.00", "300", "0"]
    expect tab.is_visible("ann offered 300 bags, to use by Jun 2027")
    expect tab.texts(css(".history :is(p, blockquote)")) == [
      "ann approved 300 bags",
      "ann offered 300 bags to use by Jun 2027, at $25.00 to collect",
      "Bay 2",
      "Admin asked for 300 bags",
      "ann offered 500 bags to use by Jun 2027, at $40.00 to collect",
    ]

    expect anonymous().send(Server.board.overview()).saving == 1100
    expect rice_rows(staff).filter(it => it.contains(",ann,"))
      == [4, 5, 6].map(month => "2027-0{month},use,100,ann,2027-06")
    expect staff.send(Server.offers.count_to_answer()) == 0
  })
}

test "another number ends the request, and the one that was asked for then waits too"
    with test_tabs {
  play(() => {
    Asked { staff, ann, id, .. } = request_for_300()
    tab = form_with(ann, id, "299")
    tab.click("Save changes")
    expect outcome(staff, id) == "waiting: 299 used of 299 offered, saving 1081.50"

    tab.click("Change offer")
    expect tab.texts(css("hgroup p"))
      == ["If you change your offer, staff will decide on it afresh."]
    tab.type("How many bags", "300")
    tab.click("Save changes")
    expect outcome(staff, id) == "waiting: 300 used of 300 offered, saving 1085.00"
  })
}

test "only the number that staff last asked for approves" with test_tabs {
  play(() => {
    Asked { staff, ann, id, .. } = request_for_300()
    ask_now(staff, id, 200)
    if each(false, true) {
      form_with(ann, id, "200").click("Approve 200 bags")
      expect outcome(staff, id) == "agreed: 200 used of 200 offered, saving 735.00"
    } else {
      form_with(ann, id, "300").click("Save changes")
      expect outcome(staff, id) == "waiting: 300 used of 300 offered, saving 1085.00"
    }
  })
}

test "the button has the offer's own number and unit, and Enter presses it" with test_tabs {
  play(() => {
    (staff, ann) = (signed_in("admin"), joined("ann"))
    soup = Details { ..rice(), name: "Soup", unit: "cans", monthly_use: 500 }
    id = offer_of(ann, staff.send(Server.goods.add(soup)), 2000, june)
    ask_now(staff, id, 1500)
    tab = ann.open_tab("/offers/{id}/edit")
    tab.type("How many cans", "1500")
    expect button(tab) == "Approve 1,500 cans"
    tab.press_in("How many cans", "enter")
    expect tab.is_visible("1,500 cans agreed")
  })
}

test "a closed good refuses a change that would approve, and the offer's page still approves"
    with test_tabs {
  play(() => {
    Asked { staff, ann, rice_id, id } = request_for_300()
    change_good(staff, rice_id, Details { ..rice(), is_open: false })
    tab = form_with(ann, id, "300")
    tab.type("Collection cost ($)", "25")
    expect tab.has_text(css("hgroup"), "We've asked for 300 bags.")
    tab.click("Save changes")
    expect tab.is_visible("We're no longer taking offers of this, so your offer can't be changed.")
    expect_untouched(ann, id)
    tab.click("Cancel")
    tab.click("Approve 300 bags")
    expect outcome(staff, id) == "agreed: 300 used of 500 offered, saving 1085.00"
  })
}

test "an offer's 20th change can approve, and its 21st can't" with test_tabs {
  play(() => {
    Asked { staff, ann, id, .. } = request_for_300()
    earlier = each(19, 20)
    for i in 0..earlier {
      change_terms(ann, id, Terms { ..offered, note: "Change {i}" })
    }

    ask_now(staff, id, 300)
    tab = form_with(ann, id, "300")
    if earlier == 19 {
      tab.click("Approve 300 bags")
      expect outcome(staff, id) == "agreed: 300 used of 300 offered, saving 1085.00"
    } else {
      tab.click("Save changes")
      expect tab.has_text(css("form"), "at most 20 times")
      expect outcome(staff, id) == "asked: 300 used of 500 offered, saving 1085.00"
    }
  })
}

test "the button approves just while the details save as much, and the form says why not"
    with test_tabs {
  play(() => {
    Asked { staff, ann, rice_id, id } = request_for_300()
    tab = form_with(ann, id, "300")
    expect button(tab) == "Approve 300 bags"
    for cost in ["", "$25", "40.01"] {
      tab.type("Collection cost ($)", cost)
      expect button(tab) == "Save changes"
    }

    expect tab.texts(css("form .warning")) == [costs_more]
    tab.type("Collection cost ($)", "40")
    tab.type("Use by the end of", "May 2027")
    expect button(tab) == "Save changes"
    expect tab.texts(css("form .warning")) == [
      "On these details, 300 bags would save us less than when we asked, so staff will decide afresh.",
    ]

    _ = gift_from(staff, joined("bo"), rice_id, 20, april)
    expect becomes_true(15s, () => tab.has_text(css("hgroup"), "that request is on hold"))
    tab.type("Use by the end of", "Dec 2027")
    if each(false, true) {
      tab.type("Collection cost ($)", "25")
      tab.click("Approve 300 bags")
      expect outcome(staff, id) == "agreed: 300 used of 300 offered, saving 1085.00"
    } else {
      tab.type("Collection cost ($)", "25.01")
      tab.click("Save changes")
      expect outcome(staff, id) == "waiting: 300 used of 300 offered, saving 1084.99"
    }
  })
}

test "a higher collection cost goes to staff, even if our price has since gone up" with test_tabs {
  play(() => {
    Asked { staff, ann, rice_id, id } = request_for_300()
    dearer = Prices { unit_price: 8, storage_cost: 0.25 }
    change_good(staff, rice_id, Details { ..rice(), prices: dearer })
    (cost, stage, saving) = each(
      ("1240", "waiting", "1085.00"),
      ("40.01", "waiting", "2284.99"),
      ("40", "agreed", "2285.00"),
      ("25", "agreed", "2300.00"),
    )

    tab = form_with(ann, id, "300")
    tab.type("Collection cost ($)", cost)
    expect tab.is_visible(costs_more) == (stage == "waiting")
    tab.click(if stage == "waiting" { "Save changes" } else { "Approve 300 bags" })
    expect outcome(staff, id) == "{stage}: 300 used of 300 offered, saving {saving}"
  })
}

test "a later date doesn't make up for a higher collection cost" with test_tabs {
  play(() => {
    ((staff, rice_id), ann) = (staff_with_rice(), joined("ann"))
    id = offer_of(ann, rice_id, 700, june, collection_cost: 40)
    ask_now(staff, id, 400)
    july = Terms { quantity: 400, use_by: june + 1, collection_cost: 440 }
    expect approve_with(ann, id, july) fails e and e.message == not_at_once
    expect outcome(staff, id) == "asked: 300 used of 700 offered, saving 1010.00"

    tab = form_with(ann, id, "400")
    tab.type("Use by the end of", "Jul 2027")
    if each(false, true) {
      tab.click("Approve 400 bags")
      expect outcome(staff, id) == "agreed: 400 used of 400 offered, saving 1410.00"
    } else {
      tab.type("Collection cost ($)", "440")
      tab.click("Save changes")
      expect outcome(staff, id) == "waiting: 400 used of 400 offered, saving 1010.00"
    }
  })
}

test "the collection cost to beat is the one that staff saw when they last asked" with test_tabs {
  play(() => {
    Asked { staff, ann, id, .. } = request_for_300()
    change_terms(ann, id, Terms { ..offered, collection_cost: 100 })
    expect outcome(staff, id) == "waiting: 300 used of 500 offered, saving 875.00"
    ask_now(staff, id, 300)
    expect outcome(staff, id) == "asked: 300 used of 500 offered, saving 1025.00"

    tab = form_with(ann, id, "300")
    tab.type("Collection cost ($)", "100.01")
    expect button(tab) == "Save changes"
    expect tab.texts(css("form .warning")) == [costs_more.replace("$40.00", "$100.00")]
    tab.type("Collection cost ($)", "60")
    tab.click("Approve 300 bags")
    expect outcome(staff, id) == "agreed: 300 used of 300 offered, saving 1065.00"
  })
}

test "a request that's held by a dollar is approved by collecting for a dollar less"
    with test_tabs {
  play(() => {
    Asked { staff, ann, rice_id, id } = request_for_300()
    _ = gift_from(staff, joined("bo"), rice_id, 100, april)
    dearer = Prices { unit_price: 6.37, storage_cost: 0.25 }
    change_good(staff, rice_id, Details { ..rice(), prices: dearer })
    expect outcome(staff, id) == "held: 200 used of 500 offered, saving 1084.00"

    tab = form_with(ann, id, "300")
    tab.type("Collection cost ($)", "39.01")
    expect button(tab) == "Save changes"
    tab.type("Collection cost ($)", "39")
    tab.click("Approve 300 bags")
    expect outcome(staff, id) == "agreed: 200 used of 300 offered, saving 1085.00"
  })
}

test "a withdrawn offer's form can't approve the number that was asked for" with test_tabs {
  play(() => {
    Asked { staff, ann, id, .. } = request_for_300()
    ann.send(Server.giving.withdraw(seen_by(ann, id)))
    tab = form_with(ann, id, "300")
    tab.click("Save changes")
    expect tab.is_visible("This offer has been withdrawn.")
    expect outcome(staff, id) == "withdrawn: 500 offered"
  })
}

test "a lapsed offer's form asks for nothing" with test_tabs {
  play(() => {
    id = request_for_300().id
    for _ in 0..3 { let_a_month_pass() }
    tab = form_with(signed_in("ann"), id, "300")
    tab.type("Use by the end of", "Dec 2027")
    expect not tab.has_text(css("hgroup"), "asked")
    tab.click("Save changes")
    expect tab.is_visible("With the charity")
  })
}

test "'Save changes' agrees nothing if staff ask for that number while it's on its way"
    with test_tabs {
  play(() => {
    Asked { staff, ann, id, .. } = request_for_300()
    tab = form_with(ann, id, "200")
    tab.set_network(:late_request(2s))
    tab.click("Save changes")
    ask_now(staff, id, 200)
    wait(20s)
    tab.set_network(:ok)
    expect_untouched(ann, id)
    expect tab.has_text(css("form"), "saving it would approve it")

    // The new request has reached the open form, so its first approval is stopped too.
    tab.click("Approve 200 bags")
    expect tab.has_text(css("form"), "this has changed since you opened it")
    tab.click("Approve 200 bags")
    expect outcome(staff, id) == "agreed: 200 used of 200 offered, saving 735.00"
  })
}

test "'Approve' saves nothing if the request changes or is held while it's on its way"
    with test_tabs {
  play(() => {
    Asked { staff, ann, rice_id, id } = request_for_300()
    bos = offer_of(joined("bo"), rice_id, 300, june)
    tab = form_with(ann, id, "300")
    tab.set_network(:late_request(2s))
    tab.click("Approve 300 bags")
    is_held = each(false, true)
    if is_held { accept_now(staff, bos) } else { ask_now(staff, id, 200) }
    wait(20s)
    tab.set_network(:ok)
    expect_untouched(ann, id)
    expect tab.has_text(css("form"), if is_held { not_at_once } else { "This offer has changed" })
    tab.click("Save changes")
    expect summary_of(staff, id).stage is :waiting and summary_of(staff, id).offered == 300
  })
}

test "a form that's open follows a new request, and doesn't approve it by surprise" with test_tabs {
  play(() => {
    Asked { staff, ann, id, .. } = request_for_300()
    tab = form_with(ann, id, "200")
    ask_now(staff, id, 200)
    expect becomes_true(15s, () => tab.has_text(css("hgroup"), "We've asked for 200 bags."))
    tab.click("Approve 200 bags")
    expect tab.has_text(css("form"), "this has changed since you opened it")
    expect_untouched(ann, id)
    tab.click("Approve 200 bags")
    expect outcome(staff, id) == "agreed: 200 used of 200 offered, saving 735.00"
  })
}
