// These use an offer's screen, and read its figures. Rice is $4 a bag, and $0.25 a month to store.
// The charity uses 100 bags a month.
import test_tabs { BrowserTab, css }
import server/scenarios { becomes_true, checkpoint, wait }
import ./account { joined, sign_in_by_form, signed_in }
import ./deciding
import ./goods { Details }
import ./main { play }
import ./people { invited }
import ./testing/readings { headline, news_since, summary_of }
import ./testing/samples { april, december, june, rice }
import ./testing/steps {
  Asked, accept_now, ask_now, change_good, change_terms, offer_of, request_for_300, seen_by,
  staff_with_rice,
}
import ./testing/timing { let_a_month_pass }

with scenarios, test_tabs

test "an offer's screen shows what's left for it after an agreed gift" {
  play(() => {
    ((staff, rice_id), ann) = (staff_with_rice(), joined("ann"))
    accept_now(staff, offer_of(ann, rice_id, 160, june))
    tab = staff.open_tab("/offers/{offer_of(ann, rice_id, 500, june, collection_cost: 30)}")
    expect tab.is_visible("If we take 140 bags") and headline(tab) == ["$470.00", "140", "0"]

    // Of the whole offer, 500, 460 and 360 bags are left at the ends of April, May and June.
    tab.click("Accept")
    expect headline(tab) == ["$200.00", "140", "360"]
    expect tab.texts(css(".working dd")) == ["$560.00", "$0.00", "-$330.00", "-$30.00", "$200.00"]
    expect tab.is_visible("ann offered 500 bags, to use by Jun 2027")
    expect tab.is_visible("ann@example.com")

    may_bar = `[aria-label="May 2027: 40 from this gift, 60 from others, 0 to buy"]`
    expect tab.attribute(css("{may_bar} .own"), "style") == "height: 40%;"
    expect tab.attribute(css("{may_bar} .others"), "style") == "height: 60%;"
    expect tab.count(css(".bar")) == 12 and tab.count(css(".bar.late")) == 9
  })
}

test "an agreed gift's screen doesn't count it among the others" {
  play(() => {
    ((staff, rice_id), ann) = (staff_with_rice(), joined("ann"))
    id = offer_of(ann, rice_id, 160, june)
    accept_now(staff, id)
    accept_now(staff, offer_of(ann, rice_id, 30, june))
    tab = ann.open_tab("/offers/{id}")
    expect headline(tab) == ["$625.00", "160", "0"]
    expect tab.is_visible(
      css(`[aria-label="May 2027: 60 from this gift, 30 from others, 10 to buy"]`)
    )
    expect tab.texts(css(".history p")) == [
      "Admin accepted the whole offer",
      "ann offered 160 bags to use by Jun 2027, at $0.00 to collect",
    ]

    expect joined("bo").open_tab("/offers/{id}").is_visible("There's no such offer.")
  })
}

test "staff try a smaller amount and ask for it, and the donor approves" {
  play(() => {
    ((staff, rice_id), ann) = (staff_with_rice(), joined("ann"))
    address = "/offers/{offer_of(ann, rice_id, 500, june)}"
    (office, shop) = (staff.open_tab(address), ann.open_tab(address))
    expect office.is_visible(
      "The best amount is 300 bags, which saves $1,125.00. The whole offer comes to $975.00."
    )
    expect office.value("How many bags") == "300" and not shop.is_visible("Your decision")
    office.type("How many bags", "500")
    office.click("Send request")
    expect office.is_visible("Ask for fewer than the 500 on offer.")

    office.type("How many bags", "250")
    expect headline(office) == ["$950.00", "250", "0"]
    office.type("Message to the donor (optional)", "Our van holds 250.")
    office.click("Send request")
    expect office.is_visible("With the donor") and not office.is_visible("Approve 250 bags")
    expect office.value("Message to the donor (optional)") == ""
      and office.value("How many bags") == "250"
    expect becomes_true(15s, () => shop.has_text(css(".next-step"), "Our van holds 250."))
    shop.click("Approve 250 bags")
    expect shop.is_visible("250 bags agreed") and headline(shop) == ["$950.00", "250", "0"]
    expect becomes_true(15s, () => office.is_visible("250 bags agreed"))
  })
}

test "a donor whose screen is behind is shown the new number, and nothing is agreed" {
  play(() => {
    Asked { staff, ann, id, .. } = request_for_300()
    shop = ann.open_tab("/offers/{id}")
    shop.set_network(:late_request(2s))
    shop.click("Approve 300 bags")
    ask_now(staff, id, 20)
    wait(10s)
    expect shop.has_text(css("body"), "This offer has changed since you saw it.")
    expect shop.is_visible("Approve 20 bags") and summary_of(ann, id).stage is :asked
  })
}

test "a donor insists on the whole offer, and staff accept it and follow it up" {
  play(() => {
    Asked { staff, ann, id, .. } = request_for_300()
    ann.open_tab("/offers/{id}").click("No, it has to be all 500")
    office = staff.open_tab("/offers/{id}")
    office.click("Accept")
    expect headline(office) == ["$935.00", "300", "200"]
    office.click("Accept all 500")
    office.click("It has arrived")
    expect office.is_visible("500 bags received") and headline(office) == ["$935.00", "300", "200"]

    office.click("It hasn't arrived yet")
    office.click("It fell through")
    office.click("It has")
    expect office.is_visible("This gift fell through") and headline(office).is_empty()
  })
}

test "staff decline an offer that costs more than it saves, and a donor withdraws another" {
  play(() => {
    ((staff, rice_id), ann) = (staff_with_rice(), joined("ann"))
    office = staff.open_tab("/offers/{offer_of(ann, rice_id, 10, april, collection_cost: 55)}")
    expect office.is_visible("No amount of this would save money.")
    expect headline(office) == ["-$15.00", "10", "0"]
    office.click("Accept")
    expect office.is_visible("Accept all 10 at a loss")
    office.click("Decline")
    office.click("Decline offer")
    expect office.is_visible("This offer was declined")

    shop = ann.open_tab("/offers/{offer_of(ann, rice_id, 10, april)}")
    shop.click("Withdraw")
    shop.click("Withdraw it")
    expect shop.is_visible("This offer was withdrawn") and not shop.is_visible("Change offer")
  })
}

test "staff who are watching an offer are stopped once if a colleague's decision changes its value" {
  play(() => {
    ((staff, rice_id), ann) = (staff_with_rice(), joined("ann"))
    id = offer_of(ann, rice_id, 100, april)
    office = staff.open_tab("/offers/{id}")
    accept_now(staff, offer_of(ann, rice_id, 80, april))
    expect becomes_true(15s, () => headline(office) == ["$60.00", "20", "80"])
    office.click("Accept all 100")
    expect office.has_text(css("body"), "has changed since")
      and summary_of(ann, id).stage is :waiting
    office.click("Accept all 100")
    expect office.is_visible("100 bags agreed")
  })
}

// README.md gives this limit.
test "staff who sign in again see an offer's new terms, and their first press isn't stopped" {
  play(() => {
    ((admin, rice_id), (sam, sam_id), ann) =
      (staff_with_rice(), invited("sam", :staff), joined("ann"))
    id = offer_of(ann, rice_id, 100, april)
    office = sam.open_tab("/offers/{id}")
    for is_disabled in [true, false] { admin.send(Server.people.set_disabled(sam_id, is_disabled)) }
    expect becomes_true(1m, () => office.is_visible("Your session has ended."))
    change_terms(ann, id, Terms { quantity: 100, use_by: april, collection_cost: 90 })
    sign_in_by_form(office, "sam", "a-password")
    expect headline(office) == ["$310.00", "100", "0"]
    office.click("Accept all 100")
    expect office.is_visible("100 bags agreed")
  })
}

test "a month later, a gift's chart starts where it did, and a lapsed offer can be given a new date" {
  play(() => {
    ((staff, rice_id), ann) = (staff_with_rice(), joined("ann"))
    (gift, late) = (offer_of(ann, rice_id, 160, june), offer_of(ann, rice_id, 50, april))
    accept_now(staff, gift)
    let_a_month_pass()

    office = signed_in("admin").open_tab("/offers/{gift}")
    expect office.texts(css(".gift-chart b"))[..2] == ["100", "60"]
    expect office.texts(css(".gift-chart span"))[..2] == ["Apr", "2027"]
    office.visit("/offers/{late}")
    expect office.is_visible("This offer has lapsed") and office.count(css(".to-answer")) == 0

    shop = signed_in("ann").open_tab("/offers/{late}")
    shop.click("Change offer")
    shop.type("Use by the end of", "May 2027")
    shop.click("Save changes")
    expect shop.is_visible("With the charity") and headline(shop) == ["$197.50", "50", "0"]
  })
}

test "a lapsed request is no rival and has no estimate, and staff can only decline it" {
  play(() => {
    Asked { rice_id, id, .. } = request_for_300()
    for _ in 0..3 { let_a_month_pass() }
    office = signed_in("admin").open_tab("/offers/{offer_of(joined("bo"), rice_id, 300, december)}")
    expect office.is_visible("Your decision") and office.count(css(".rivals")) == 0

    buttons = css(".workbench :is(button, a)")
    expect signed_in("ann").open_tab("/offers/{id}").texts(buttons) == ["Change offer", "Withdraw"]
    office.visit("/offers/{id}")
    expect office.count(css(".estimate")) == 0 and office.texts(buttons) == ["Decline offer"]
    since = checkpoint()
    office.click("Decline offer")
    wait(20s)
    expect news_since(since)
      == ["Thank you for offering 500 bags of Rice. We're sorry that we can't take it."]
  })
}

test "while a good has another name, an offer's page gives the one that it was made under" {
  play(() => {
    ((staff, rice_id), ann) = (staff_with_rice(), joined("ann"))
    id = offer_of(ann, rice_id, 100, june)
    accept_now(staff, id)
    reader = each(ann, staff)
    change_good(staff, rice_id, Details { ..rice(), name: "Soap" })
    tab = reader.open_tab("/offers/{id}")
    expect tab.texts(css("h1, .old-name")) == ["Soap", "Offered as Rice"]

    change_good(staff, rice_id, rice())
    tab.reload()
    expect tab.texts(css("h1, .old-name")) == ["Rice"]
  })
}

test "each offer keeps its own first name, through new terms and further renames" {
  play(() => {
    ((staff, rice_id), ann) = (staff_with_rice(), joined("ann"))
    first = offer_of(ann, rice_id, 100, june)
    change_good(staff, rice_id, Details { ..rice(), name: "Soap" })
    second = offer_of(ann, rice_id, 100, june)
    change_terms(ann, first, Terms { quantity: 90, use_by: june })
    change_good(staff, rice_id, Details { ..rice(), name: "Salt" })
    expect ann.send(Server.offers.one(first)).old_name == "Rice"
    expect ann.send(Server.offers.one(second)).old_name == "Soap"
  })
}

fn column(tab: BrowserTab, number: Int) -> List<Text> {
  tab.texts(css("tbody tr > :nth-child({number})"))
}

test "the list gives staff the best offer first, and a donor the one that needs an answer" {
  play(() => {
    ((staff, rice_id), ann, bo) = (staff_with_rice(), joined("ann"), joined("bo"))
    expect ann.open_tab("/offers").is_visible("You haven't offered anything yet.")
    large = offer_of(ann, rice_id, 500, june)
    _ = offer_of(bo, rice_id, 120, april)
    _ = offer_of(ann, rice_id, 10, april, collection_cost: 55)
    accept_now(staff, offer_of(bo, rice_id, 20, june))
    ask_now(staff, large, 150)

    office = staff.open_tab("/offers")
    expect office.texts(css("[role=tab]"))
      == ["To decide (2)", "With donors (1)", "Agreed (1)", "Ended (0)"]
    expect column(office, 5) == ["100", "10"] and column(office, 6) == ["$390.00", "-$15.00"]
    expect office.texts(css(".to-answer")) == ["2"]
    office.click("Agreed (1)")
    expect column(office, 6) == ["$80.00"]

    shop = ann.open_tab("/offers")
    expect column(shop, 2) == ["Needs your answer", "With the charity"]
    expect column(shop, 3) == ["150 bags of 500 offered", "10 bags"]
    expect column(shop, 4) == ["Jun 2027", "Apr 2027"] and column(shop, 6) == ["$582.50", "-$15.00"]
    expect shop.texts(css(".to-answer")) == ["1"]
  })
}

test "a gift that has arrived stays among the agreed, and a declined offer has no value" {
  play(() => {
    ((staff, rice_id), ann) = (staff_with_rice(), joined("ann"))
    (arrived, declined) = (offer_of(ann, rice_id, 20, june), offer_of(ann, rice_id, 30, june))
    accept_now(staff, arrived)
    staff.send(Server.deciding.set_received(seen_by(staff, arrived), true))
    staff.send(Server.deciding.decline(seen_by(staff, declined)))

    office = staff.open_tab("/offers")
    expect office.is_visible("There's nothing to decide.")
    office.click("Agreed (1)")
    expect column(office, 2) == ["Received"] and column(office, 6) == ["$80.00"]
    office.click("Ended (1)")
    expect column(office, 2) == ["Declined"] and column(office, 6) == ["—"]
  })
}
