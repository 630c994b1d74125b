// These read an offer's figures back from the page. Rice is $4 a bag, and $0.25 a month to store.
// The charity uses 100 bags a month.
import test_tabs { BrowserTab, css }
import server/scenarios
import ./account { joined }
import ./deciding { accept_now, ask_now }
import ./giving { june, offer_of }
import ./goods { staff_with_rice }
import ./main { play }

with scenarios, test_tabs

// The saving, the units used in time, and those left over.
pub fn headline(tab: BrowserTab) -> List<Text> { tab.texts(css(".headline dd")) }

test "an offer's screen shows what's left for it after an agreed gift" {
  play(() => {
    ((staff, rice_id), ann) = (staff_with_rice(), joined("ann"))
    accept_now(staff, offer_of(ann, rice_id, 160, june))
    tab = staff.open_tab("/offers/{offer_of(ann, rice_id, 500, june, collection_cost: 30)}")

    // 500, 460 and 360 bags are left at the ends of April, May and June.
    expect headline(tab) == ["$200.00", "140", "360"]
    expect tab.texts(css(".working dd")) == ["$560.00", "$0.00", "-$330.00", "-$30.00", "$200.00"]
    expect tab.is_visible("ann offered 500 bags, to use by Jun 2027")

    may_bar = `[aria-label="May 2027: 40 from this gift, 60 from others, 0 to buy"]`
    expect tab.attribute(css("{may_bar} .own"), "style") == "height: 40%;"
    expect tab.attribute(css("{may_bar} .others"), "style") == "height: 60%;"
    expect tab.count(css(".bar")) == 12 and tab.count(css(".bar.late")) == 9
  })
}

test "an agreed gift's screen doesn't count it among the others" {
  play(() => {
    ((staff, rice_id), ann) = (staff_with_rice(), joined("ann"))
    id = offer_of(ann, rice_id, 160, june)
    accept_now(staff, id)
    accept_now(staff, offer_of(ann, rice_id, 30, june))
    tab = ann.open_tab("/offers/{id}")
    expect headline(tab) == ["$625.00", "160", "0"]
    expect tab.is_visible(
      css(`[aria-label="May 2027: 60 from this gift, 30 from others, 10 to buy"]`)
    )
    expect tab.texts(css(".history p")) == [
      "Admin accepted the whole offer",
      "ann offered 160 bags to use by Jun 2027, at $0.00 to collect",
    ]

    expect joined("bo").open_tab("/offers/{id}").is_visible("There's no such offer.")
  })
}
