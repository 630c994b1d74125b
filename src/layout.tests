// No words are cut off at any width. These run in Chromium, since the simulated browser has no
// layout.
import test_tabs { BrowserTab, css }
import server/scenarios
import ./account { joined }
import ./goods { Details }
import ./main { play }
import ./testing/samples { april, june, rice }
import ./testing/steps {
  Asked, accept_now, ask_now, change_good, offer_of, request_for_300, set_donor_disabled,
  staff_with_rice,
}

with scenarios, test_tabs

const parts: List<Text> = [
  "html",
  "main :is(h1, h2, h3)",
  "main :is(p, blockquote, dt, dd)",
  "main small",
  "main :is(a, button, .badge)",
  "main li > div",
  "main .plan",
  "main .portions",
]

// Returns each part of these screens that's cut off, and at what width.
fn cut_off(tab: BrowserTab, addresses: [Text]) -> List<Text> {
  var found = List<Text>()
  for address in addresses {
    tab.visit(address)
    found.append(cut_off_here(tab))
  }

  found
}

fn cut_off_here(tab: BrowserTab) -> List<Text> {
  var found = List<Text>()
  for width in [1280, 900, 390, 320] {
    tab.resize(width, 800)
    for part in parts {
      if tab.count(css(part)) > 0 and tab.overflows_horizontally(css(part)) {
        found.push("{part} of {tab.address()} at {width}")
      }
    }
  }

  found
}

test "no screen cuts off its words, on a desk or on a phone" {
  set_time_limit(5m)
  play(() => {
    ((staff, rice_id), ann) = (staff_with_rice(), joined("ann"))
    wholesaler = joined("the-northern-counties-wholesale-grocers")
    held = offer_of(wholesaler, rice_id, 1_000_000, june, collection_cost: 100_000)
    ask_now(staff, held, 999_999)
    gift = offer_of(wholesaler, rice_id, 50, june)
    accept_now(staff, gift)
    ask_now(staff, offer_of(wholesaler, rice_id, 500, june), 250)
    _ = offer_of(wholesaler, rice_id, 60, april)
    waiting = offer_of(ann, rice_id, 200, june)
    long_name = "Long-grain white rice, unopened, in bags of five pounds each"
    change_good(staff, rice_id, Details { ..rice(), name: long_name })

    set_donor_disabled(staff, "ann", true)
    offers: List<Text> = ["/offers", "/offers/{held}", "/offers/{gift}"]
    for_staff: List<Text> = [
      "/",
      "/offers/{waiting}",
      "/storeroom",
      "/savings",
      "/people",
      "/goods/{rice_id}/edit",
    ]
    for_donor: List<Text> = ["/", "/offers/{held}/edit", "/goods/{rice_id}/offer"]
    expect cut_off(staff.open_tab("/"), offers + for_staff)
        + cut_off(wholesaler.open_tab("/"), offers + for_donor)
      == []
  })
}

test "the form's button has room to approve a large number of a long unit" {
  set_time_limit(2m)
  play(() => {
    ((staff, rice_id), ann, unit) = (staff_with_rice(), joined("ann"), "shrink-wrapped half-case")
    change_good(staff, rice_id, Details { ..rice(), unit })
    id = offer_of(ann, rice_id, 1_000_000, june)
    ask_now(staff, id, 999_999)
    tab = ann.open_tab("/offers/{id}/edit")
    tab.type("How many {unit}", "999999")
    expect tab.is_visible("Approve 999,999 {unit}") and cut_off_here(tab) == []

    // The footer is aligned to its end, so a button that's too wide sticks out at its start.
    expect tab.bounding_box(css("form .primary")).width
      <= tab.bounding_box(css("form footer")).width
  })
}

test "the warning about a rival's request can be read in full" {
  play(() => {
    Asked { staff, rice_id, .. } = request_for_300()
    tab = staff.open_tab("/offers/{offer_of(joined("bo"), rice_id, 300, june)}")
    expect tab.count(css(".rivals .warning")) == 1
    expect not tab.overflows_horizontally(css(".rivals .warning"))
  })
}
