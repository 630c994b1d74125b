import test_tabs { BrowserTab, css, open_tab }
import server/scenarios { wait }
import ./account { join_by_form, joined }
import ./goods
import ./main { play }
import ./testing/samples { june, rice }
import ./testing/steps { accept_now, change_good, offer_of, staff_with_rice }

with scenarios, test_tabs

test "a new appeal's board is empty, and needs no account" {
  play(() => {
    tab = open_tab("/")
    expect tab.is_visible("Nothing is listed yet.") and tab.is_visible("Sign in or join")
  })
}

test "a visitor joins, and a sign-out clears every tab" {
  play(() => {
    tab = open_tab("/account")
    join_by_form(tab, "ann")
    expect tab.is_visible("Your account")
    open_tab("/").click("Sign out")
    expect tab.is_visible("Sign in") and not tab.is_visible("ann")
  })
}

test "the board counts only agreed gifts, and puts the greatest need first" {
  play(() => {
    ((staff, rice_id), ann) = (staff_with_rice(), joined("ann"))
    _ = staff.send(Server.goods.add(Details { ..rice(), name: "Beans", monthly_use: 90 }))
    accept_now(staff, offer_of(ann, rice_id, 260, june, collection_cost: 30))
    _ = offer_of(ann, rice_id, 1000, june + 6)

    // The saving is 260 bags at $4, less 160 and then 60 stored at $0.25, less $30.
    tab = open_tab("/")
    expect tab.texts(css(".hero dd")) == ["$955", "1", "$8,080"]
    expect tab.texts(css(".goods h3")) == ["Beans", "Rice"]
    expect tab.texts(css(".rate"))[1] == "We buy 100 bags a month at $4.00"
    expect tab.texts(css(".needed")) == ["1,080 bags to go", "940 bags to go"]
    june_bar = css(`[aria-label="Jun 2027: 60 of 100 covered"] .own`)
    expect tab.attribute(june_bar, "style") == "height: 60%;"

    change_good(staff, rice_id, Details { ..rice(), is_open: false })
    tab.reload()
    for board in [tab, staff.open_tab("/")] {
      expect board.texts(css(".hero dd")) == ["$955", "1", "$4,320"]
    }
  })
}

test "the board and the offer form say that short-dated stock may be wanted in covered months" {
  play(() => {
    ((staff, rice_id), ann) = (staff_with_rice(), joined("ann"))
    accept_now(staff, offer_of(ann, rice_id, 1200, june + 24))
    welcome = "We may still want short-dated stock in months that are covered"
    tab = ann.open_tab("/")
    expect tab.is_visible("Covered for a year") and tab.has_text(css("main"), welcome)
    tab.click("Offer Rice")
    tab.type("How many bags", "100")
    tab.type("Use by the end of", "Apr 2027")
    expect tab.has_text(css("form"), welcome)
  })
}

test "a month's figures can be read with the keyboard" {
  play(() => {
    (staff, rice_id) = staff_with_rice()
    accept_now(staff, offer_of(joined("ann"), rice_id, 160, june))
    tab = open_tab("/")
    tab.press_in("Offer Rice", "shift+tab")
    tab.press("right")
    wait(1s)
    expect tab.texts(css("[role=tooltip]")) == ["May 2027: 60 of 100 covered"]
  })
}

// Goes round a screen with Tab, and along each stop with the right arrow.
fn tips_by_keyboard(tab: BrowserTab) -> Set<Text> {
  var tips = Set<Text>()
  for _ in 0..25 {
    tab.press("tab")
    while tab.count(css(":focus[data-tip]")) == 1 {
      tip = tab.attribute(css(":focus"), "data-tip") else panic("it has one")
      if tips.has(tip) { break }
      tips.add(tip)
      tab.press("right")
    }
  }

  tips
}

test "the keyboard reaches every tooltip on a screen" {
  set_time_limit(2m)
  play(() => {
    ((staff, rice_id), ann) = (staff_with_rice(), joined("ann"))
    id = offer_of(ann, rice_id, 1500, june + 12)
    address: Text = each("/", "/goods/{rice_id}/offer", "/offers/{id}", "/offers/{id}/edit")
    tab = each(ann, staff).open_tab(address)
    expect tips_by_keyboard(tab).size == tab.count(css("[data-tip]"))
  })
}
