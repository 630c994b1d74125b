import test_tabs { css, open_tab }
import server/scenarios { anonymous, wait }
import ../share/amounts { Prices }
import ./account { join_by_form, joined, signed_in }
import ./deciding
import ./goods { Details }
import ./main { play }
import ./offers
import ./testing/readings { headline, summary_of }
import ./testing/samples { april, june, may, rice }
import ./testing/steps {
  Asked, accept_now, ask_now, change_good, change_terms, item_of, offer_of, request_for_300,
  seen_by, staff_with_rice,
}
import ./testing/timing { let_a_month_pass }

with scenarios

test "an offer is valued, and only its donor and staff see it" {
  play(() => {
    ((staff, rice_id), ann, bo) = (staff_with_rice(), joined("ann"), joined("bo"))
    id = offer_of(ann, rice_id, 250, may, collection_cost: 30)

    // That's 200 bags at $4, less 150 and then 50 stored at $0.25, less $30.
    for client in [staff, ann] {
      summary = summary_of(client, id)
      expect summary.donor == "ann" and summary.used == 200 and summary.saving == 720
    }

    expect bo.send(Server.offers.list()).is_empty()
    expect anonymous().send(Server.offers.list()) fails e and e.kind is :signed_out
  })
}

test "an offer is refused if it's too late, from staff, or for something that isn't wanted" {
  play(() => {
    ((staff, rice_id), ann) = (staff_with_rice(), joined("ann"))
    expect offer_of(ann, rice_id, 10, april - 1) fails e and e.message.contains("from next month")
    expect offer_of(staff, rice_id, 10, may) fails e and e.kind is :forbidden
    gold = Seen.of(Item { good_id: "gold", name: "Gold", unit: "bars" })
    expect ann.send(Server.giving.make_offer(gold, Terms { quantity: 10, use_by: may })) fails e
      and e.kind is :not_found
    change_good(staff, rice_id, Details { ..rice(), is_open: false })
    expect offer_of(ann, rice_id, 10, may) fails e and e.message.contains("no longer taking offers")
  })
}

test "no term of an offer changes while its good is closed, even once it has lapsed" {
  play(() => {
    ((staff, rice_id), ann) = (staff_with_rice(), joined("ann"))
    (open, lapsed) = (offer_of(ann, rice_id, 5, june), offer_of(ann, rice_id, 5, april))
    change_good(staff, rice_id, Details { ..rice(), is_open: false })
    let_a_month_pass()
    (later, terms) = (signed_in("ann"), Terms { quantity: 5, use_by: june })
    for (id, changed) in [
      (open, Terms { ..terms, quantity: 4 }),
      (open, Terms { ..terms, use_by: may }),
      (open, Terms { ..terms, collection_cost: 1 }),
      (open, Terms { ..terms, note: "Dented" }),
      (lapsed, terms),
    ] {
      expect change_terms(later, id, changed) fails e and e.message.contains("no longer taking")
    }

    change_terms(later, open, terms)  // This is no change.
  })
}

test "a closed good's offers can still be answered and decided" {
  play(() => {
    ((staff, rice_id), ann) = (staff_with_rice(), joined("ann"))
    ids = [0, 1, 2].map(_ => offer_of(ann, rice_id, 500, june))
    change_good(staff, rice_id, Details { ..rice(), is_open: false })
    ask_now(staff, ids[0], 300)
    ann.send(Server.giving.keep_whole(seen_by(ann, ids[0])))
    accept_now(staff, ids[0])
    ann.send(Server.giving.withdraw(seen_by(ann, ids[1])))
    staff.send(Server.deciding.decline(seen_by(staff, ids[2])))
    expect ids.map(id => summary_of(ann, id).stage.name) == ["agreed", "withdrawn", "declined"]
  })
}

// ## Through the page

test "a visitor joins, sees what their stock would save, and offers the best amount"
    with test_tabs {
  play(() => {
    (staff, rice_id) = staff_with_rice()
    accept_now(staff, offer_of(joined("bo"), rice_id, 160, june))
    tab = open_tab("/")
    tab.click("Offer Rice")
    join_by_form(tab, "ann")
    expect tab.is_visible("We still need 1,040 bags in the next 12 months")
    tab.type("How many bags", "500")
    tab.type("Use by the end of", "Jun 2027")
    tab.type("Collection cost ($)", "30")
    expect headline(tab) == ["$200.00", "140", "360"]
    expect tab.has_text(css(".advice"), "140 bags would save us more: $470.00.")

    tab.click("Offer 140 instead")
    expect headline(tab) == ["$470.00", "140", "0"]
    tab.click("Send offer")
    expect tab.is_visible("With the charity") and headline(tab) == ["$470.00", "140", "0"]
  })
}

test "a donor isn't told that fewer would save more, if they'd save the same" with test_tabs {
  play(() => {
    (staff, rice_id) = staff_with_rice()
    free_to_store = Prices { unit_price: 4, storage_cost: 0 }
    change_good(staff, rice_id, Details { ..rice(), prices: free_to_store })
    tab = joined("ann").open_tab("/goods/{rice_id}/offer")
    tab.type("How many bags", "500")
    tab.type("Use by the end of", "Jun 2027")
    expect headline(tab) == ["$1,200.00", "300", "200"]
    expect tab.texts(css(".advice p")) == ["300 bags would save us just as much: $1,200.00."]
  })
}

test "a collection cost that can't be read isn't valued as free" with test_tabs {
  play(() => {
    ((_, rice_id), ann) = (staff_with_rice(), joined("ann"))
    tab = ann.open_tab("/goods/{rice_id}/offer")
    tab.type("How many bags", "100")
    tab.type("Use by the end of", "Apr 2027")
    tab.type("Collection cost ($)", "$900")
    expect headline(tab) == []
  })
}

test "the form shows an estimate just when it can be sent, and it's the one that staff get"
    with test_tabs {
  set_time_limit(2m)
  play(() => {
    ((staff, rice_id), ann) = (staff_with_rice(), joined("ann"))
    tab = ann.open_tab("/goods/{rice_id}/offer")
    tab.type("How many bags", "500")
    tab.type("Use by the end of", "Jun 2027")
    tab.type("Collection cost ($)", "30")
    tab.type(
      each("How many bags", "Collection cost ($)"),
      each("", "0", "-5", " 40 ", "1,200", "12.50", "12,50", "9.005", "$90", "200000", "2000000"),
    )

    shown = headline(tab)
    tab.click("Send offer")
    sent = staff.send(Server.offers.list())
    expect shown == sent.flat_map(offer => {
      office = staff.open_tab("/offers/{offer.id}")
      office.click("Accept")
      headline(office)
    })
  })
}

test "Tab still stops at the chart after the bar that had the focus has gone" with test_tabs {
  play(() => {
    ((_, rice_id), ann) = (staff_with_rice(), joined("ann"))
    tab = ann.open_tab("/goods/{rice_id}/offer")
    tab.type("How many bags", "2000")
    tab.type("Use by the end of", "Dec 2028")
    tab_stop = css(`.gift-chart [tabindex="0"]`)
    tab.press_in(tab_stop, "end")
    expect tab.name_of(tab_stop) == "Nov 2028: 100 from this gift, 0 from others, 0 to buy"
    tab.type("How many bags", "30")
    expect tab.name_of(tab_stop) == "Apr 2027: 30 from this gift, 0 from others, 70 to buy"
  })
}

test "an offer is made once, whatever the network does" with test_tabs {
  play(() => {
    ((_, rice_id), ann) = (staff_with_rice(), joined("ann"))
    tab = ann.open_tab("/goods/{rice_id}/offer")
    tab.type("How many bags", "0")
    tab.type("Use by the end of", "Apr 2027")
    tab.click("Send offer")
    expect tab.is_visible("Enter a whole number from 1 to 1,000,000.")

    tab.type("How many bags", "50")
    tab.set_network(each(:lost_request(1), :lost_reply(1), :repeat(5s)))
    tab.click("Send offer")
    wait(45s)
    expect ann.send(Server.offers.list()).size == 1 and tab.is_visible("With the charity")
  })
}

test "changing an offer's date ends a request for less, but saving it as it was doesn't"
    with test_tabs {
  play(() => {
    Asked { ann, id, .. } = request_for_300()
    tab = ann.open_tab("/offers/{id}/edit")
    tab.click("Save changes")
    expect tab.is_visible("Needs your answer")

    tab.visit("/offers/{id}/edit")
    tab.type("Use by the end of", "Aug 2027")
    tab.click("Save changes")
    expect tab.is_visible("With the charity") and headline(tab) == ["$1,710.00", "500", "0"]
  })
}

test "staff can't change an offer, and nor can its donor once it's accepted" with test_tabs {
  play(() => {
    ((staff, rice_id), ann) = (staff_with_rice(), joined("ann"))
    id = offer_of(ann, rice_id, 500, june)
    fewer = Edit.of(Terms { quantity: 500, use_by: june }, Terms { quantity: 5, use_by: june })
    expect staff.send(Server.giving.revise(id, item_of(ann, id), fewer)) fails e
      and e.kind is :forbidden

    tab = ann.open_tab("/offers/{id}/edit")
    tab.type("Collection cost ($)", "900")
    tab.set_network(:late_request(2s))
    tab.click("Save changes")
    accept_now(staff, id)
    wait(5s)
    expect tab.has_text(css("body"), "This gift has already been agreed.")
    expect ann.send(Server.offers.one(id)).terms.collection_cost == 0
  })
}

test "a donor is told why a closed good's offer can't change, and the request still stands"
    with test_tabs {
  play(() => {
    Asked { staff, ann, rice_id, id } = request_for_300()
    change_good(staff, rice_id, Details { ..rice(), is_open: false })
    tab = ann.open_tab("/offers/{id}/edit")
    expect tab.is_visible("We're no longer taking offers of this, or changes to them.")
    tab.type("How many bags", "900")
    tab.click("Save changes")
    expect tab.is_visible("We're no longer taking offers of this, so your offer can't be changed.")
    expect summary_of(ann, id).stage is :asked and summary_of(ann, id).offered == 500

    if each(false, true) {
      change_good(staff, rice_id, rice())
      tab.click("Save changes")
      expect tab.is_visible("With the charity") and summary_of(ann, id).offered == 900
    } else {
      tab.visit("/offers/{id}")
      tab.click("Approve 300 bags")
      expect tab.is_visible("300 bags agreed")
    }
  })
}
