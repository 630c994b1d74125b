import test_tabs { BrowserTab, css, open_tab }
import server/scenarios { anonymous, becomes_true }
import ./account { joined, signed_in }
import ./deciding
import ./goods { Details }
import ./main { play }
import ./plan
import ./testing/histories { Few, History, Steps, history_of, last_month }
import ./testing/model { model_of }
import ./testing/readings { rice_rows }
import ./testing/samples { august, december, july, june, rice, september_2028 }
import ./testing/steps { change_good, gift_from, offer_of, seen_by, staff_with_rice }
import ./testing/timing { let_a_month_pass }

with scenarios

test "the plan buys this month, and then opens the soonest date first" {
  play(() => {
    (staff, rice_id) = staff_with_rice()
    _ = gift_from(staff, joined("ann"), rice_id, 600, september_2028)
    bo = joined("bo")
    _ = gift_from(staff, bo, rice_id, 250, june, collection_cost: 25)
    _ = offer_of(bo, rice_id, 100, june)  // This isn't agreed.
    expect staff.get("/storeroom.csv").body.lines()[..2]
      == ["Good,Month,Action,Quantity,Unit,Donor,Use by", "Rice,2027-03,buy,100,bags,,"]
    expect rice_rows(staff) == [
      "2027-03,buy,100,,",
      "2027-04,use,100,bo,2027-06",
      "2027-05,use,100,bo,2027-06",
      "2027-06,use,50,bo,2027-06",
      "2027-06,use,50,ann,2028-09",
      "2027-07,use,100,ann,2028-09",
      "2027-08,use,100,ann,2028-09",
      "2027-09,use,100,ann,2028-09",
      "2027-10,use,100,ann,2028-09",
      "2027-11,use,100,ann,2028-09",
      "2027-12,use,50,ann,2028-09",
      "2027-12,buy,50,,",
      "2028-01,buy,100,,",
      "2028-02,buy,100,,",
    ]
  })
}

test "what's left over is thrown out at its date, and only staff are told" {
  play(() => {
    ((staff, rice_id), bo) = (staff_with_rice(), joined("bo"))
    _ = gift_from(staff, joined("ann"), rice_id, 400, august)
    _ = gift_from(staff, bo, rice_id, 300, june)
    expect rice_rows(staff)[..8] == [
      "2027-03,buy,100,,",
      "2027-04,use,100,bo,2027-06",
      "2027-05,use,100,ann,2027-08",
      "2027-06,use,100,ann,2027-08",
      "2027-06,throw out,200,bo,2027-06",
      "2027-07,use,100,ann,2027-08",
      "2027-08,use,100,ann,2027-08",
      "2027-09,buy,100,,",
    ]

    expect bo.send(Server.storeroom.plans()) fails e and e.kind is :forbidden
    expect anonymous().send(Server.storeroom.plans()) fails e and e.kind is :signed_out
    expect bo.get("/storeroom.csv").status() == 403
    expect anonymous().get("/storeroom.csv").status() == 401
  })
}

test "a gift that's agreed in May leaves May's plan as it was" {
  play(() => {
    (in_march, rice_id) = staff_with_rice()
    _ = gift_from(in_march, joined("ann"), rice_id, 600, september_2028)
    for _ in 0..2 { let_a_month_pass() }
    staff = signed_in("admin")
    _ = gift_from(staff, joined("bo"), rice_id, 150, july)
    expect rice_rows(staff)[..4] == [
      "2027-05,use,100,ann,2028-09",
      "2027-06,use,100,bo,2027-07",
      "2027-07,use,50,bo,2027-07",
      "2027-07,use,50,ann,2028-09",
    ]

    expect rice_rows(staff)[7..9] == ["2027-11,use,50,ann,2028-09", "2027-11,buy,50,,"]
  })
}

test "a cut in monthly use leaves stock to throw out, and a gift that falls through leaves the plan" {
  play(() => {
    (in_march, rice_id) = staff_with_rice()
    _ = gift_from(in_march, joined("ann"), rice_id, 600, december)
    bos = gift_from(in_march, joined("bo"), rice_id, 300, june)
    for _ in 0..2 { let_a_month_pass() }
    staff = signed_in("admin")
    change_good(staff, rice_id, Details { ..rice(), monthly_use: 50 })
    rows = rice_rows(staff)
    expect rows[..3] == [
      "2027-05,use,100,bo,2027-06",
      "2027-06,use,50,ann,2027-12",
      "2027-06,throw out,100,bo,2027-06",
    ]

    expect rows[3..9].all(it => it.ends_with(",use,50,ann,2027-12"))
    expect rows[9..11] == ["2027-12,throw out,250,ann,2027-12", "2028-01,buy,50,,"]

    staff.send(Server.deciding.cancel(seen_by(staff, bos)))
    expect rice_rows(staff)[0] == "2027-05,use,100,ann,2027-12"
    expect rice_rows(staff).filter(it => it.contains("throw"))
      == ["2027-12,throw out,50,ann,2027-12"]
  })
}

test "the download has every good, even a closed one, and no name runs as a formula" {
  play(() => {
    (staff, _) = staff_with_rice()
    closed = Details { ..rice(), name: "=Beans", unit: "cans", monthly_use: 7, is_open: false }
    _ = staff.send(Server.goods.add(closed))
    rows = staff.get("/storeroom.csv").body.lines()
    expect rows.size == 25 and rows[13].replace(`"`, "") == "'=Beans,2027-03,buy,7,cans,,"
  })
}

test "the plan matches the plain model, for as long as there's stock" (
  monthly_use: Few,
  steps: Steps,
) {
  History { good, needs, gifts, next_month } = history_of(monthly_use, steps)
  sources = gifts.map(it => {
    Source { offer_id: it.offer_id, donor: "", use_by: it.use_by, is_received: false }
  })

  stocks = model_of(needs, gifts).sorted_by(it => it.gift.use_by)
  var expected = List<(Int, List<(Text, Int)>, Int, List<(Text, Int)>)>()
  for month in next_month - 1..last_month {
    uses = stocks.map(stock => (copy stock.gift.offer_id, stock.used_in.count(it => it == month)))
    left = stocks.filter(it => it.gift.use_by == month).map(it => (copy it.gift.offer_id, it.left))
    to_buy = needs[month] - uses.sum(it => it.1)
    expected.push((month, uses.filter(it => it.1 > 0), to_buy, left.filter(it => it.1 > 0)))
  }

  while expected.size > 12 and expected.last() is some((_, [], _, [])) { _ = expected.pop() }
  expect expected == planned_months(Plan(good, gifts, next_month), sources).map(it => {
    (Int(it.month), it.uses.map(as_pair), Int(it.to_buy), it.thrown_out.map(as_pair))
  })
}

fn as_pair(portion: Portion) -> (Text, Int) { (portion.source.offer_id, portion.units) }

// ## Through the page

fn row(tab: BrowserTab, number: Int) -> Text {
  tab.texts(css("tbody tr:nth-child({number}) > *")).join(" | ")
}

test "the screen gives each month's gifts, links to them, and marks those that haven't arrived"
    with test_tabs {
  play(() => {
    (staff, rice_id) = staff_with_rice()
    anns = gift_from(staff, joined("ann"), rice_id, 400, august)
    bos = gift_from(staff, joined("bo"), rice_id, 300, june)
    tab = staff.open_tab("/")
    tab.click("Storeroom")
    expect tab.texts(css("thead th")) == ["Month", "Need", "Use", "Buy", "Throw out"]
    expect tab.count(css("tbody tr")) == 12
    expect [1, 2, 4, 7].map(it => row(tab, it)) == [
      "Mar 2027 | 100 bags | — | 100 | —",
      "Apr 2027 | 100 bags | 100 from bo Use by Jun 2027 Not yet received | 0 | —",
      "Jun 2027 | 100 bags | 100 from ann Use by Aug 2027 Not yet received | 0 | 200 from bo Use by Jun 2027 Not yet received",
      "Sep 2027 | 100 bags | — | 100 | —",
    ]

    expect tab.attribute("Download all as CSV", "href") == "/storeroom.csv"
    tab.click("200 from bo")
    expect tab.address() == "/offers/{bos}"
    tab.click("It has arrived")
    tab.click("Storeroom")
    expect row(tab, 4)
      == "Jun 2027 | 100 bags | 100 from ann Use by Aug 2027 Not yet received | 0 | 200 from bo Use by Jun 2027"

    staff.send(Server.deciding.set_received(seen_by(staff, anns), true))
    expect becomes_true(15s, () => tab.count(css("tbody .badge")) == 0)
  })
}

test "staff pick a closed good, whose plan runs until its last stock is thrown out" with test_tabs {
  play(() => {
    expect signed_in("admin").open_tab("/storeroom").is_visible("Nothing is listed yet.")
    ((staff, _), ann) = (staff_with_rice(), joined("ann"))
    beans = Details { ..rice(), name: "Beans", unit: "cans", monthly_use: 10 }
    beans_id = staff.send(Server.goods.add(beans))
    _ = gift_from(staff, ann, beans_id, 1000, june + 24)
    _ = gift_from(staff, joined("bo"), beans_id, 5, june)
    change_good(staff, beans_id, Details { ..beans, is_open: false })

    tab = staff.open_tab("/storeroom")
    tab.type("Good", "Beans (closed)")
    tab.reload()
    expect row(tab, 1) == "Mar 2027 | 10 cans | — | 10 | —"
    tab.click("Next page")
    expect tab.count(css("tbody tr")) == 3
    expect tab.texts(css("tbody tr:last-child :is(strong, a)"))
      == ["Jun 2029", "10 from ann", "730 from ann"]
  })
}

test "a donor and a visitor are refused the screen" with test_tabs {
  play(() => {
    ((staff, rice_id), bo) = (staff_with_rice(), joined("bo"))
    _ = gift_from(staff, bo, rice_id, 300, june)
    (shop, visitor) = (bo.open_tab("/storeroom"), open_tab("/storeroom", browser: "visitor"))
    expect shop.is_visible("You don't have permission to do that.")
      and visitor.is_visible("Sign in")
    expect shop.count(css("table")) == 0 and visitor.count(css("table")) == 0
    shop.visit("/")
    expect not shop.is_visible("Storeroom")
  })
}
