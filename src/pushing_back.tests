// A short-dated gift is used first, and pays for keeping the others longer. Rice is $4 a bag, and
// $0.25 a month to store. The charity uses 100 bags a month.
import test_tabs { BrowserTab, css }
import server/scenarios { TestClient, anonymous, becomes_true, kill, start }
import ../share/amounts { Money }
import ../share/months
import ./account { joined, signed_in }
import ./board
import ./deciding
import ./giving
import ./goods { Details }
import ./main { play }
import ./offers
import ./testing/readings { headline, outcome, summary_of }
import ./testing/samples { august, december, july, june, rice, september_2028 }
import ./testing/steps {
  Asked, accept_now, ask_now, change_good, gift_from, offer_of, request_for_300, seen_by,
  staff_with_rice,
}
import ./testing/timing { let_a_month_pass }

with scenarios, test_tabs

fn appeal_saving() -> Money { anonymous().send(Server.board.overview()).saving }

fn typed_offer(donor: TestClient, good_id: Str, quantity: Str, use_by: Str) -> BrowserTab {
  tab = donor.open_tab("/goods/{good_id}/offer")
  tab.type("How many bags", quantity)
  tab.type("Use by the end of", use_by)
  tab
}

fn working(tab: BrowserTab) -> List<Text> { tab.texts(css(".working dd")) }

// The gift's units in each month of its chart.
fn chart(tab: BrowserTab) -> Text {
  tab.texts(css(".gift-chart b")).map(it => if it.is_empty() { "-" } else { it }).join(" ")
}

test "short-dated bags are all used, ahead of a gift that keeps its saving" {
  play(() => {
    ((staff, rice_id), ann) = (staff_with_rice(), joined("ann"))
    anns = gift_from(staff, ann, rice_id, 600, september_2028)
    expect outcome(staff, anns) == "agreed: 600 used of 600 offered, saving 2025.00"

    shop = typed_offer(joined("bo"), rice_id, "250", "Jun 2027")
    shop.type("Collection cost ($)", "25")
    typed = (headline(shop), working(shop), chart(shop))
    shop.click("Send offer")
    office = staff.open_tab(shop.address())
    expect typed == (headline(office), working(office), chart(office))
    expect headline(office) == ["$550.00", "250", "0"]
    expect working(office) == ["$1,000.00", "-$50.00", "-$375.00", "-$25.00", "$550.00"]
    expect office.texts(css(".working dt"))[2] == "Keeping other gifts longer"
    expect chart(office) == "100 100 50 - - - - - - - - -"
    for figures in [
      "Jun 2027: 50 from this gift, 50 from others, 0 to buy",
      "Dec 2027: 0 from this gift, 50 from others, 50 to buy",
    ] {
      expect office.is_visible(css(`[aria-label="` + figures + `"]`))
    }

    office.click("Accept all 250")
    expect working(office) == ["$1,000.00", "-$425.00", "-$25.00", "$550.00"]

    // No plan or saving is saved, so this is also how data from before these rules opens.
    kill()
    start([])
    expect outcome(staff, anns) == "agreed: 600 used of 600 offered, saving 2025.00"
    expect appeal_saving() == 2575
    own = ann.open_tab("/offers/{anns}")
    expect chart(own) == "- - 50 100 100 100 100 100 50 - - -"
    expect working(own) == ["$2,400.00", "-$375.00", "$0.00", "$2,025.00"]
    expect staff.get("/savings.csv").body.lines()[1..] == [
      "Rice,bags,ann,no,600,0,2400.00,375.00,0.00,2025.00",
      "Rice,bags,bo,no,250,0,1000.00,425.00,25.00,550.00",
    ]
  })
}

test "an offer gets only the months that an earlier gift can give up" {
  play(() => {
    (staff, rice_id) = staff_with_rice()
    expect outcome(staff, gift_from(staff, joined("ann"), rice_id, 400, august))
      == "agreed: 400 used of 400 offered, saving 1450.00"
    office = staff.open_tab("/offers/{offer_of(joined("bo"), rice_id, 300, june)}")
    expect office.is_visible(
      "The best amount is 100 bags, which saves $300.00. The whole offer comes to $150.00."
    )

    office.click("Accept")
    expect headline(office) == ["$150.00", "100", "200"]
  })
}

test "an offer goes after a gift with the same date, and ahead of it with a sooner one" {
  play(() => {
    (staff, rice_id) = staff_with_rice()
    _ = gift_from(staff, joined("ann"), rice_id, 600, september_2028)
    _ = gift_from(staff, joined("bo"), rice_id, 250, june, collection_cost: 25)
    shop = typed_offer(joined("cy"), rice_id, "100", "Jun 2027")
    expect headline(shop) == ["$62.50", "50", "50"] and chart(shop).starts_with("- - 50 -")
    shop.click("Send offer")
    expect staff.send(Server.offers.list())[0].saving == 62.50

    shop.click("Change offer")
    shop.type("Use by the end of", "Apr 2027")
    expect headline(shop) == ["$87.50", "50", "50"] and chart(shop).starts_with("50 - - -")
    shop.click("Save changes")
    expect staff.send(Server.offers.list())[0].saving == 87.50
  })
}

test "a gift that's agreed in May pushes another back only from June" {
  play(() => {
    (in_march, rice_id) = staff_with_rice()
    anns = gift_from(in_march, joined("ann"), rice_id, 600, september_2028)
    for _ in 0..2 { let_a_month_pass() }
    office = signed_in("admin").open_tab("/offers/{offer_of(joined("bo"), rice_id, 150, july)}")
    expect working(office) == ["$600.00", "-$12.50", "-$150.00", "$0.00", "$437.50"]
    office.click("Accept all 150")
    expect headline(office) == ["$437.50", "150", "0"] and chart(office).starts_with("100 50 -")
    office.visit("/offers/{anns}")
    expect chart(office) == "100 100 - 50 100 100 100 50 - - - -"
  })
}

test "a cut in monthly use replans what's left, and a gift that falls through was never agreed" {
  play(() => {
    (in_march, rice_id) = staff_with_rice()
    anns = gift_from(in_march, joined("ann"), rice_id, 600, december)
    bos = gift_from(in_march, joined("bo"), rice_id, 300, june)
    expect outcome(in_march, bos) == "agreed: 300 used of 300 offered, saving 675.00"
    for _ in 0..2 { let_a_month_pass() }
    staff = signed_in("admin")
    change_good(staff, rice_id, Details { ..rice(), monthly_use: 50 })
    expect outcome(staff, anns) == "agreed: 350 used of 600 offered, saving 700.00"
    expect outcome(staff, bos) == "agreed: 200 used of 300 offered, saving 400.00"
    expect chart(staff.open_tab("/offers/{bos}")).starts_with("100 100 - -")
    expect chart(staff.open_tab("/offers/{anns}")) == "- - 50 50 50 50 50 50 50 - - -"

    staff.send(Server.deciding.cancel(seen_by(staff, bos)))
    expect outcome(staff, anns) == "agreed: 550 used of 600 offered, saving 1625.00"
  })
}

test "a request that would now push a gift back is held, until staff ask again" {
  play(() => {
    Asked { staff, ann, rice_id, id: anns } = request_for_300()
    bos = offer_of(joined("bo"), rice_id, 300, december)
    office = staff.open_tab("/offers/{bos}")
    expect office.texts(css(".rivals small")) == [
      "Its saving would fall from $1,085.00 to $860.00.",
      "You've asked for it. Accepting this offer would put that request on hold.",
    ]

    office.click("Accept all 300")
    held = summary_of(staff, anns)
    expect held.stage is :held and held.saving == 860 and held.asked_saving == 1085
    ask_now(staff, anns, 300)
    ann.send(Server.giving.approve(seen_by(ann, anns)))
    expect outcome(staff, bos) == "agreed: 300 used of 300 offered, saving 1125.00"
    expect appeal_saving() == 1985
  })
}

test "an offer that would all be used can still cost as much as it saves" {
  play(() => {
    (staff, rice_id) = staff_with_rice()
    _ = gift_from(staff, joined("ann"), rice_id, 1500, months.of(2030, 3))
    shop = typed_offer(joined("bo"), rice_id, "300", "Jun 2027")
    expect headline(shop) == ["$0.00", "300", "0"]
    expect working(shop) == ["$1,200.00", "-$75.00", "-$1,125.00", "$0.00", "$0.00"]
    expect shop.texts(css(".advice p")) == ["100 bags would save us more: $25.00."]
    shop.click("Send offer")
    expect staff.open_tab(shop.address()).is_visible(
      "The best amount is 100 bags, which saves $25.00. The whole offer comes to $0.00."
    )
  })
}

test "an offer that's agreed while its donor is changing it isn't valued on top of itself" {
  play(() => {
    ((staff, rice_id), ann) = (staff_with_rice(), joined("ann"))
    id = offer_of(ann, rice_id, 300, june)
    shop = ann.open_tab("/offers/{id}/edit")
    expect headline(shop) == ["$1,125.00", "300", "0"]
    accept_now(staff, id)
    expect becomes_true(15s, () => headline(shop).is_empty())
  })
}
