import test_tabs { css }
import server/scenarios
import ../share/amounts { Prices }
import ./account { joined }
import ./goods { Details }
import ./main { play }
import ./testing/readings { summary_of }
import ./testing/samples { april, december, june, may, rice }
import ./testing/steps {
  Asked, accept_now, ask_now, change_good, offer_of, request_for_300, staff_with_rice,
}

with scenarios, test_tabs

test "staff are warned of just the offers that would lose by this one" {
  play(() => {
    ((staff, rice_id), ann, bo) = (staff_with_rice(), joined("ann"), joined("bo"))
    beans_id = staff.send(Server.goods.add(Details { ..rice(), name: "Beans" }))
    _ = offer_of(bo, beans_id, 100, april)
    _ = offer_of(bo, rice_id, 60, april)
    ask_now(staff, offer_of(bo, rice_id, 500, may), 100)
    id = offer_of(ann, rice_id, 150, june)
    tab = staff.open_tab("/offers/{id}")
    expect tab.texts(css(".rivals a")) == ["bo, 60 bags", "bo, 100 bags"]
    expect tab.texts(css(".rivals small")) == [
      "Its saving would fall from $240.00 to $222.50.",
      "Its saving would fall from $400.00 to $362.50.",
      "You've asked for it. Accepting this offer would put that request on hold.",
    ]

    tab.click("Ask for less")
    tab.type("How many bags", "40")
    expect tab.texts(css(".rivals a")) == ["bo, 100 bags"]
    expect tab.texts(css(".rivals .warning"))
      == ["You've asked for it. Agreeing to 40 bags of this offer would put that request on hold."]
    expect ann.send(Server.rivals.list(id, 40)) fails e and e.kind is :forbidden
  })
}

test "staff aren't advised to consider a rival with a sooner date first" {
  play(() => {
    (staff, rice_id) = staff_with_rice()
    _ = offer_of(joined("ann"), rice_id, 500, june, collection_cost: 40)
    tab = staff.open_tab("/offers/{offer_of(joined("bo"), rice_id, 300, december)}")
    expect tab.texts(css(".rivals a")) == ["ann, 500 bags"]
    expect tab.texts(css(".rivals small")) == ["Its saving would fall from $935.00 to $710.00."]
  })
}

test "staff aren't warned of an offer that would lose less after this one" {
  play(() => {
    ((staff, rice_id), ann) = (staff_with_rice(), joined("ann"))
    accept_now(staff, offer_of(ann, rice_id, 3000, june + 48))
    (rival, id) = (offer_of(ann, rice_id, 300, june), offer_of(ann, rice_id, 300, june))
    expect summary_of(staff, rival).saving == -1125
    expect staff.send(Server.rivals.list(id, 300)).is_empty()
    accept_now(staff, id)
    expect summary_of(staff, rival).saving == -225
  })
}

// The request saves $1,085 when it's made, and the price of rice then changes.
test "staff are told that accepting would put a request on hold just when it would" {
  play(() => {
    Asked { staff, rice_id, id: anns, .. } = request_for_300()
    (cents, warning, stage) = each(
      (399, "You've asked for it, but that request is already on hold.", Stage.held),
      (
        637,
        "You've asked for it. Accepting this offer would put that request on hold.",
        Stage.held,
      ),
      (638, "You've asked for it, so its donor could still approve.", Stage.asked),
    )

    prices = Prices { ..rice().prices, unit_price: Money.units(cents) }
    change_good(staff, rice_id, Details { ..rice(), prices })
    id = offer_of(joined("bo"), rice_id, 100, april)
    expect staff.open_tab("/offers/{id}").texts(css(".rivals .warning")) == [warning]
    accept_now(staff, id)
    expect summary_of(staff, anns).stage == stage
  })
}
