import test_tabs { css }
import server/scenarios { TestClient, anonymous }
import ./account { joined, signed_in }
import ./deciding
import ./goods { Details }
import ./main { play }
import ./testing/samples { april, june, rice }
import ./testing/steps { accept_now, ask_now, offer_of, seen_by, staff_with_rice }

with scenarios

// Two gifts of rice and one of beans are agreed, and the first has arrived. Another offer is open.
fn staff_with_gifts() -> TestClient {
  ((staff, rice_id), ann, bo) = (staff_with_rice(), joined("ann"), joined("bo"))
  beans_id = staff.send(Server.goods.add(Details { ..rice(), name: "Beans" }))
  first = offer_of(ann, rice_id, 160, june)
  accept_now(staff, first)
  staff.send(Server.deciding.set_received(seen_by(staff, first), true))
  accept_now(staff, offer_of(bo, rice_id, 500, june, collection_cost: 30))
  accept_now(staff, offer_of(bo, beans_id, 10, april, collection_cost: 55))
  ask_now(staff, offer_of(ann, beans_id, 90, april), 50)
  staff
}

test "the savings add up by gift, by good and in all" with test_tabs {
  play(() => {
    expect signed_in("admin").open_tab("/savings").is_visible("No gift has been agreed yet.")
    tab = staff_with_gifts().open_tab("/savings")
    expect tab.texts(css(".stats dd"))
      == ["$1,240.00", "$345.00", "$85.00", "$810.00", "$185.00 of it is yet to arrive"]
    expect tab.texts(css("tbody tr > :last-child")) == ["$625.00", "$200.00", "-$15.00"]
    expect tab.texts(css("tbody tr:nth-child(2) > *"))
      == ["Rice", "bo", "140 bags", "360", "$560.00", "$330.00", "$30.00", "$200.00"]

    tab.type("Search", "rice")
    expect tab.texts(css(".stats dd"))[3] == "$825.00"
  })
}

test "only staff can download the savings" {
  play(() => {
    expect staff_with_gifts().get("/savings.csv").body.lines()[1..] == [
      "Rice,bags,ann,yes,160,0,640.00,15.00,0.00,625.00",
      "Rice,bags,bo,no,140,360,560.00,330.00,30.00,200.00",
      `"Beans","bags","bo","no","10","0","40.00","0.00","55.00","-15.00"`,  // A sign is quoted.
    ]

    expect signed_in("ann").get("/savings.csv").status() == 403
    expect anonymous().get("/savings.csv").status() == 401
  })
}
