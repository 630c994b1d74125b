// A request for less is on hold while its amount would save less than it did when staff asked.
import calls { Edit }
import test_tabs { css }
import server/scenarios { TestClient, anonymous, becomes_true, checkpoint, kill, start, wait }
import ../share/amounts { Money }
import ./account { joined, signed_in }
import ./board
import ./deciding
import ./giving
import ./goods { Details }
import ./main { play }
import ./offer { Terms }
import ./offers
import ./testing/readings { headline, summary_of }
import ./testing/samples { april, june, rice }
import ./testing/steps {
  Asked, accept_now, ask_now, change_good, item_of, offer_of, request_for_300, seen_by,
}
import ./testing/timing { let_a_month_pass, race }

with scenarios

test "a donor can't approve an amount that has become a loss" {
  play(() => {
    Asked { staff, ann, rice_id, id } = request_for_300()
    approving = Server.giving.approve(seen_by(ann, id))
    accept_now(staff, offer_of(joined("bo"), rice_id, 300, june))
    _ = ann.post_call(approving)
    expect anonymous().send(Server.board.overview()).saving == 1125
  })
}

// Checks all that each side is told of a hold, and that the donor can't approve.
fn expect_held(staff: TestClient, ann: TestClient, id: Str, at: Money) {
  (office, shop) = (summary_of(staff, id), summary_of(ann, id))
  expect office.stage is :held and office.saving == at and office.asked_saving == 1085
  expect shop.stage is :held and shop.asked_saving is none
  expect staff.send(Server.offers.count_to_answer()) == 1
  expect ann.send(Server.offers.count_to_answer()) == 0
  expect ann.send(Server.giving.approve(seen_by(ann, id))) fails e
    and e.message == "Our needs have changed, so staff will look at your offer again."
}

// Returns the quantity that's agreed, and what it saves.
fn approve_now(ann: TestClient, id: Str) -> (Int, Money) {
  ann.send(Server.giving.approve(seen_by(ann, id)))
  gift = summary_of(ann, id)
  expect gift.stage is :agreed
  (gift.quantity, gift.saving else panic("a gift has a saving"))
}

test "a hold outlasts a restart, ends by itself when the other gift falls through, and sends no mail" {
  play(() => {
    Asked { staff, ann, rice_id, id } = request_for_300()
    bos = offer_of(joined("bo"), rice_id, 300, june)
    wait(20s)
    since = checkpoint()
    accept_now(staff, bos)
    expect_held(staff, ann, id, at: -265)
    kill()
    start([])
    expect_held(staff, ann, id, at: -265)
    expect anonymous().send(Server.board.overview()).saving == 1125

    staff.send(Server.deciding.cancel(seen_by(staff, bos)))
    expect staff.send(Server.offers.count_to_answer()) == 0
    expect approve_now(ann, id) == (300, 1085)
    wait(20s)
    expect since.outgoing_calls("MAIL ann@example.com").is_empty()
  })
}

test "asking again, even for the same number, sets the saving afresh and mails the donor" {
  play(() => {
    Asked { staff, ann, rice_id, id } = request_for_300()
    accept_now(staff, offer_of(joined("bo"), rice_id, 100, april))
    expect_held(staff, ann, id, at: 610)
    wait(20s)
    since = checkpoint()
    (quantity, saving) = each((200, Money.units(685_00)), (300, Money.units(610_00)))
    ask_now(staff, id, quantity)
    expect approve_now(ann, id) == (quantity, saving)
    wait(20s)
    expect since.outgoing_calls("MAIL ann@example.com").size == 1
  })
}

test "an edit of the good holds a request, and a greater saving is no hold" {
  play(() => {
    Asked { staff, ann, rice_id, id } = request_for_300()
    change_good(staff, rice_id, Details { ..rice(), monthly_use: 50 })
    expect_held(staff, ann, id, at: 410)
    change_good(staff, rice_id, Details { ..rice(), monthly_use: 150 })
    expect approve_now(ann, id) == (300, 1122.50)
  })
}

test "a new month holds a request, and the donor can still turn it down" {
  play(() => {
    id = request_for_300().id
    let_a_month_pass()
    (staff, ann) = (signed_in("admin"), signed_in("ann"))
    expect_held(staff, ann, id, at: 685)
    ann.send(Server.giving.keep_whole(seen_by(ann, id)))
    whole = summary_of(staff, id)
    expect whole.stage is :waiting and whole.quantity == 500 and whole.asked_saving is none
    expect staff.send(Server.offers.count_to_answer()) == 1
  })
}

test "a held offer lapses like any other" {
  play(() => {
    id = request_for_300().id
    for _ in 0..3 { let_a_month_pass() }
    (staff, ann) = (signed_in("admin"), signed_in("ann"))
    expect summary_of(staff, id).stage is :lapsed
    expect staff.send(Server.offers.count_to_answer()) == 0
    expect ann.send(Server.giving.approve(seen_by(ann, id))) fails e
      and e.message.contains("lapsed")
  })
}

test "a hold stops no other move, even from a donor's screen that's from before it" {
  play(() => {
    Asked { staff, ann, rice_id, id } = request_for_300()
    (before, terms) = (seen_by(ann, id), ann.send(Server.offers.one(id)).terms)
    accept_now(staff, offer_of(joined("bo"), rice_id, 300, june))
    (reply, stage) = match each(0..5) {
      0 => (ann.post_call(Server.giving.keep_whole(before)), "waiting")
      1 => (ann.post_call(Server.giving.withdraw(before)), "withdrawn")
      2 => {
        later = Edit.of(terms, Terms { ..terms, use_by: june + 3 })
        (ann.post_call(Server.giving.revise(id, item_of(ann, id), later)), "waiting")
      }
      3 => (staff.post_call(Server.deciding.accept(seen_by(staff, id))), "agreed")
      else => (staff.post_call(Server.deciding.decline(seen_by(staff, id))), "declined")
    }

    after = summary_of(staff, id)
    expect reply.status() == 200 and after.stage.name == stage and after.quantity == 500
  })
}

test "when an approval crosses with staff accepting a rival, just one of the two is agreed" {
  set_time_limit(5m)
  play(() => {
    Asked { staff, ann, rice_id, id } = request_for_300()
    bos = offer_of(joined("bo"), rice_id, 300, june)
    seen = seen_by(staff, bos)
    expect seen.value.value?.saving == 1125
    (approving, accepting) = (Server.giving.approve(seen_by(ann, id)), Server.deciding.accept(seen))
    replies = race(i => if i == 0 { ann.post_call(approving) } else { staff.post_call(accepting) })
    statuses = (replies[0].status(), replies[1].status())
    expect (statuses, summary_of(staff, id).stage, summary_of(staff, bos).stage) is (
      (200, 400),
      :agreed,
      :waiting,
    ) | ((400, 200), :held, :agreed)
  })
}

// ## Through the page

test "a donor whose screen is from before a hold is told of it, and can't approve" with test_tabs {
  play(() => {
    Asked { staff, ann, rice_id, id } = request_for_300()
    bos = offer_of(joined("bo"), rice_id, 300, june)
    shop = ann.open_tab("/offers/{id}")
    shop.set_network(:late_request(2s))
    shop.click("Approve 300 bags")
    accept_now(staff, bos)
    wait(20s)
    shop.set_network(:ok)
    expect shop.is_visible("Our request for 300 bags is on hold") and shop.is_visible("On hold")
    expect shop.texts(css(".next-step p"))
      == ["Our needs have changed, so staff will look at your offer again."]
    expect shop.texts(css(".next-step :is(button, a)"))
      == ["No, it has to be all 500", "Change offer", "Withdraw"]
    expect headline(shop) == ["-$265.00", "0", "300"] and shop.count(css(".to-answer")) == 0

    staff.send(Server.deciding.cancel(seen_by(staff, bos)))
    expect becomes_true(15s, () => shop.is_visible("Approve 300 bags"))
    shop.click("Approve 300 bags")
    expect shop.is_visible("300 bags agreed") and headline(shop) == ["$1,085.00", "300", "0"]
  })
}

test "staff find a held request among those to decide, with both savings, and ask again"
    with test_tabs {
  play(() => {
    Asked { staff, ann, rice_id, id } = request_for_300()
    accept_now(staff, offer_of(joined("bo"), rice_id, 100, april))
    office = staff.open_tab("/offers")
    expect office.texts(css("[role=tab]"))[..2] == ["To decide (1)", "With donors (0)"]
    expect office.texts(css("tbody tr > *"))[1..]
      == ["On hold", "300 bags of 500 offered", "Jun 2027", "200", "$610.00 $1,085.00 when asked"]
    expect office.texts(css(".to-answer")) == ["1"]

    office.click("Rice")
    expect office.has_text(
      css(".hold"),
      "It would have saved $1,085.00 when you asked, and now comes to $610.00.",
    )
    expect office.value("How many bags") == "200"
    office.type("How many bags", "300")
    office.click("Send request")
    expect office.is_visible("With the donor") and office.count(css(".hold")) == 0
    expect approve_now(ann, id) == (300, 610)
  })
}
