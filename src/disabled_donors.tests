// A donor who has been disabled can't sign in and gets no mail, so staff mustn't wait for them.
import test_tabs { BrowserTab, css }
import server/scenarios { becomes_true, checkpoint, set_peer, wait }
import ./account { joined, signed_in }
import ./deciding
import ./giving
import ./main { play }
import ./people { id_of }
import ./testing/readings { summary_of }
import ./testing/samples { april, june }
import ./testing/steps {
  Asked, accept_now, ask_now, gift_from, offer_of, request_for_300, seen_by, set_donor_disabled,
  staff_with_rice,
}
import ./testing/timing { let_a_month_pass, race }

with scenarios, test_tabs

const cannot_ask = "This donor is disabled, so they couldn't sign in to approve a smaller amount."

fn is_marked(tab: BrowserTab) -> Bool { tab.is_visible("Donor disabled") }

test "staff are told that a donor is disabled, and can't ask them for less until they're enabled" {
  play(() => {
    (staff, rice_id) = staff_with_rice()
    id = offer_of(joined("bo"), rice_id, 500, june, collection_cost: 40)
    (page, since) = (staff.open_tab("/offers/{id}"), checkpoint())
    set_donor_disabled(staff, "bo", true)
    page.click("Send request")
    expect summary_of(staff, id).stage is :waiting and page.is_visible(cannot_ask)

    list = staff.open_tab("/offers")
    expect is_marked(list) and becomes_true(5s, () => is_marked(page))
    expect page.has_text(css("main"), "they won't be mailed")
    match each(0..3) {
      0 => {
        page.click("Accept")
        page.click("Accept all 500")
        expect summary_of(staff, id).stage is :agreed and summary_of(staff, id).saving == 935
      }
      1 => {
        page.click("Decline")
        page.click("Decline offer")
        expect summary_of(staff, id).stage is :declined
      }
      else => {
        set_donor_disabled(staff, "bo", false)
        page.click("Send request")
        expect summary_of(staff, id).stage is :asked and summary_of(staff, id).quantity == 300
      }
    }

    wait(20s)
    expect not is_marked(page) and not page.has_text(css("main"), "mailed")
    expect since.outgoing_calls("MAIL bo@example.com").map(it => it.contains("give 300 instead"))
      == if summary_of(staff, id).stage is :asked { [true].list() } else { [] }
  })
}

test "only a disabled donor's open offers are marked, and their requests and gifts stand" {
  play(() => {
    ((first, rice_id), ann, bo) = (staff_with_rice(), joined("ann"), joined("bo"))
    _ = offer_of(ann, rice_id, 10, june)
    ids = [20, 30, 40, 50].map(quantity => offer_of(bo, rice_id, quantity, june))
    lapsed = offer_of(bo, rice_id, 60, april)
    accept_now(first, ids[0])
    first.send(Server.deciding.decline(seen_by(first, ids[1])))
    let_a_month_pass()
    staff = signed_in("admin")
    ask_now(staff, ids[2], 35)
    set_donor_disabled(staff, "bo", true)
    expect ask_now(staff, ids[2], 35) fails e and e.message == cannot_ask
    expect (ids + [lapsed]).map(id => summary_of(staff, id).stage.name)
      == ["agreed", "declined", "asked", "waiting", "lapsed"]

    tab = staff.open_tab("/offers")
    var marked = List<Text>()
    for pile in ["To decide (2)", "With donors (1)", "Agreed (1)", "Ended (2)"] {
      tab.click(pile)
      marked.append(tab.texts(css("tbody tr:has(.donor-disabled) > :nth-child(3)")))
    }

    expect marked == ["50 bags", "35 bags of 40 offered", "60 bags"]
    set_donor_disabled(staff, "bo", false)
    expect becomes_true(5s, () => not is_marked(tab))
    signed_in("bo").send(Server.giving.approve(seen_by(signed_in("bo"), ids[2])))
  })
}

test "a disabled donor's request is marked both while it's on hold and once the hold ends" {
  play(() => {
    Asked { staff, rice_id, id, .. } = request_for_300()
    bos = gift_from(staff, joined("bo"), rice_id, 100, april)
    set_donor_disabled(staff, "ann", true)
    tab = staff.open_tab("/offers")
    expect tab.is_visible("To decide (1)") and tab.is_visible("On hold") and is_marked(tab)
    expect tab.texts(css("tbody strong")) == ["$610.00"]
    expect ask_now(staff, id, 300) fails e and e.message == cannot_ask

    staff.send(Server.deciding.cancel(seen_by(staff, bos)))
    tab.reload()
    tab.click("With donors (1)")
    expect tab.texts(css("tbody strong")) == ["$1,085.00"] and is_marked(tab)
  })
}

test "enabling a donor sends no old mail, but drops none of one who was enabled all along" {
  play(() => {
    ((staff, rice_id), bo) = (staff_with_rice(), joined("bo"))
    ids = [0, 1].map(_ => offer_of(bo, rice_id, 500, june))
    (since, was_disabled) = (checkpoint(), each(true, false))
    set_peer("smtp", :status(451))
    ask_now(staff, ids[0], 300)
    wait(2s)
    set_donor_disabled(staff, "bo", was_disabled)
    accept_now(staff, ids[1])
    set_donor_disabled(staff, "bo", false)
    set_peer("smtp", :ok)
    wait(1h)
    expect since.outgoing_calls("MAIL bo@example.com").size == if was_disabled { 0 } else { 2 }
  })
}

test "when a request crosses with disabling its donor, it stands just if it came first" {
  set_time_limit(5m)
  play(() => {
    (staff, rice_id) = staff_with_rice()
    id = offer_of(joined("bo"), rice_id, 500, june)
    both = [
      Server.deciding.ask_for_less(seen_by(staff, id), 300),
      Server.people.set_disabled(id_of(staff, "bo"), true),
    ]

    replies = race(i => staff.post_call(both[i]))
    expect replies[1].status() < 300
    expect (replies[0].contains(cannot_ask), summary_of(staff, id).stage) is (true, :waiting)
      | (false, :asked)
  })
}
