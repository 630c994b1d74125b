// Staff can change a good's name or unit while a donor has a form half filled in.
import random
import test_tabs { BrowserTab, css }
import server/scenarios { TestClient, becomes_true, wait }
import ../share/amounts { Prices }
import ./account { joined, sign_in_by_form, signed_in }
import ./goods { Details }
import ./main { play }
import ./offers
import ./testing/readings { summary_of }
import ./testing/samples { june, rice }
import ./testing/steps {
  Asked, ask_now, change_good, offer_of, request_for_300, set_donor_disabled, staff_with_rice,
}

with scenarios, test_tabs

fn small_bags() -> Details { Details { ..rice(), name: "Rice, 5 lb" } }

fn large_bags() -> Details {
  Details { ..rice(), name: "Rice, 25 lb", prices: Prices { unit_price: 20, storage_cost: 0.25 } }
}

type WayBack = back | reload | new_tab

// Returns the tab that has the form open again.
fn come_back(donor: TestClient, tab: BrowserTab, way: WayBack, meanwhile: fn()) -> BrowserTab {
  address = tab.address()
  wait(2s)
  if way is :back { tab.click("Board") }
  if way is :new_tab { tab.close() }
  meanwhile()
  wait(2s)
  match way {
    :back => tab.back()
    :reload => tab.reload()
    :new_tab => return donor.open_tab(address)
  }

  tab
}

// Ann types an offer of small bags, and comes back to it after staff have edited them.
fn half_filled(ann: TestClient, edited: Details) -> BrowserTab {
  staff = signed_in("admin")
  rice_id = staff.send(Server.goods.add(small_bags()))
  tab = ann.open_tab("/goods/{rice_id}/offer")
  tab.type("How many bags", "300")
  tab.type("Use by the end of", "Jun 2027")
  come_back(ann, tab, each(WayBack.all), () => change_good(staff, rice_id, edited))
}

fn offers_of(donor: TestClient) -> List<Text> {
  donor.send(Server.offers.list()).map(it => "{it.offered} of {it.good} save {it.saving else 0}")
}

test "one press doesn't send what was typed before a good was renamed" {
  play(() => {
    ann = joined("ann")
    tab = half_filled(ann, large_bags())
    tab.click("Send offer")
    expect offers_of(ann) == []

    tab.type("How many bags", "300")
    tab.type("Use by the end of", "Jun 2027")
    tab.click("Send offer")
    expect offers_of(ann) == ["300 of Rice, 25 lb save 5925.00"]
  })
}

test "typing is put back after a new price, and one press sends it" {
  play(() => {
    (ann, prices) = (joined("ann"), Prices { unit_price: 5, storage_cost: 0.25 })
    half_filled(ann, Details { ..small_bags(), prices }).click("Send offer")
    expect offers_of(ann) == ["300 of Rice, 5 lb save 1425.00"]
  })
}

test "an offer that was typed in bags isn't saved in pallets" {
  play(() => {
    ((staff, rice_id), ann) = (staff_with_rice(), joined("ann"))
    tab = ann.open_tab("/goods/{rice_id}/offer")
    tab.type("How many bags", "500")
    tab.type("Use by the end of", "Jun 2027")
    tab.set_network(:late_request(2s))
    tab.click("Send offer")
    change_good(staff, rice_id, Details { ..rice(), unit: "pallets" })
    wait(10s)
    expect ann.send(Server.offers.list()).map(it => "{it.offered} {it.unit}") == []
  })
}

test "an offer is only ever of what the donor saw, whenever the good is edited" {
  set_time_limit(2m)
  play(() => {
    ((staff, rice_id), ann) = (staff_with_rice(), joined("ann"))
    edited = Details {
      ..rice(),
      name: each("Rice", "Soap"),
      unit: each("bags", "pallets"),
      monthly_use: each(100, 80),
    }

    tab = ann.open_tab("/goods/{rice_id}/offer")
    tab.type("How many bags", "500")
    tab.type("Use by the end of", "Jun 2027")
    is_on_its_way = each(false, true)
    if is_on_its_way {
      tab.set_network(:late_request(2s))
      tab.click("Send offer")
    }

    change_good(staff, rice_id, edited)
    wait(20s)
    tab.set_network(:ok)
    if not is_on_its_way { tab.click("Send offer") }

    // If it's now something else, the donor is told once, and keeps what they typed.
    if (edited.name, edited.unit) != ("Rice", "bags") {
      expect ann.send(Server.offers.list()).is_empty() and tab.has_text(css("form"), "changed")
      tab.click("Send offer")
    }

    expect ann.send(Server.offers.list()).map(it => "{it.offered} {it.unit} of {it.good}")
      == ["500 {edited.unit} of {edited.name}"]
  })
}

// ## Any form, any edit and any way back

// What one press does on each form that has a donor's typing.
type Press = offers | changes | approves

type Edited = name | unit | price

// Each edit undoes the last of its kind, so a good can go back to a name that it had.
fn edited(good: Details, part: Edited) -> Details {
  match part {
    :name => Details { ..good, name: if good.name == "Rice" { "Soap" } else { "Rice" } }
    :unit => Details { ..good, unit: if good.unit == "bags" { "tons" } else { "bags" } }
    :price => Details {
      ..good,
      prices: Prices { unit_price: good.prices.unit_price + 1, storage_cost: 0.25 },
    }
  }
}

// Disabling someone ends their session.
fn sign_in_again(staff: TestClient, tab: BrowserTab, meanwhile: fn()) {
  for is_disabled in [true, false] { set_donor_disabled(staff, "ann", is_disabled) }
  expect becomes_true(1m, () => tab.is_visible("Your session has ended."))
  meanwhile()
  sign_in_by_form(tab, "ann", "a-password")
}

fn described(good: Details) -> Text { "{good.unit} of {good.name}" }

test "one press only sends typing that was for the name and unit that the good now has" (
  seed: u64,
) {
  set_time_limit(5m)
  play(() => {
    var rng = random.new(seed), good = rice()
    (staff, ann, press) = (signed_in("admin"), joined("ann"), Press.all[rng.below(3)])
    rice_id = staff.send(Server.goods.add(good))
    var address: Text = "/goods/{rice_id}/offer"
    if press is not :offers {
      id = offer_of(ann, rice_id, 500, june)
      if press is :approves { ask_now(staff, id, 300) }
      address = "/offers/{id}/edit"
    }

    // A unit can't change once it has offers.
    parts = Edited.all.filter(it => it is not :unit or press is :offers)
    var tab = ann.open_tab(address), typed_for: Text? = none, is_unchanged = true
    for _ in 0..1 + rng.below(4) {
      if rng.below(3) > 0 {
        tab.type("How many {good.unit}", "300")
        tab.type("Use by the end of", "Jul 2027")
        typed_for = described(good)
      }

      if rng.below(2) == 0 {
        tab.type("Anything else we should know (optional)", described(good))
      }

      part = parts[rng.below(parts.size)]
      good = edited(good, part)
      is_unchanged = is_unchanged and part is :price
      match rng.below(5) {
        0 => change_good(staff, rice_id, good)
        1 => sign_in_again(staff, tab, () => change_good(staff, rice_id, good))
        way => tab =
          come_back(ann, tab, WayBack.all[way - 2], () => { change_good(staff, rice_id, good) })
      }

      wait(3s)
    }

    tab.click(css("form.card .primary"))
    saved = staff.send(Server.offers.list()).map(it => staff.send(Server.offers.one(it.id)).terms)
    is_sent = saved.any(it => it.quantity == 300 or it.use_by != june)
    if is_sent { expect typed_for == described(good) }
    expect saved.all(it => it.note == "" or it.note == described(good))
    if is_unchanged { expect is_sent == (typed_for is not none) }
  })
}

test "a change that was typed before a rename is stopped once, even after signing in again" {
  play(() => {
    (staff, ann) = (signed_in("admin"), joined("ann"))
    rice_id = staff.send(Server.goods.add(small_bags()))
    id = offer_of(ann, rice_id, 500, june)
    ask_now(staff, id, 300)
    (quantity, button) = each(("300", "Approve 300 bags"), ("400", "Save changes"))
    tab = ann.open_tab("/offers/{id}/edit")
    tab.type("How many bags", quantity)
    if each(false, true) {
      sign_in_again(staff, tab, () => change_good(staff, rice_id, large_bags()))
      tab.click(button)
    } else {
      tab.set_network(:late_request(2s))
      tab.click(button)
      change_good(staff, rice_id, large_bags())
      wait(20s)
      tab.set_network(:ok)
    }

    expect staff.send(Server.offers.one(id)).terms.quantity == 500
    expect tab.has_text(css("form"), "This has changed to bags of Rice, 25 lb.")
    tab.click(button)
    expect "{staff.send(Server.offers.one(id)).terms.quantity}" == quantity
  })
}

test "once a name is changed back, only what was typed for it is put back" {
  play(() => {
    (staff, ann) = (signed_in("admin"), joined("ann"))
    rice_id = staff.send(Server.goods.add(small_bags()))
    var tab = ann.open_tab("/goods/{rice_id}/offer")
    tab.type("How many bags", "300")
    change_good(staff, rice_id, large_bags())
    expect becomes_true(15s, () => tab.is_visible("Rice, 25 lb"))
    is_retyped = each(false, true)
    if is_retyped { tab.type("How many bags", "60") }
    tab = come_back(ann, tab, each(WayBack.all), () => change_good(staff, rice_id, small_bags()))
    expect tab.value("How many bags") == if is_retyped { "" } else { "300" }
  })
}

test "if a good is renamed and closed, a donor is told of the name and then of the closing" {
  play(() => {
    Asked { staff, ann, rice_id, id } = request_for_300()
    tab = ann.open_tab("/offers/{id}/edit")
    tab.type("How many bags", "300")
    expect tab.is_visible("Approve 300 bags")
    change_good(staff, rice_id, Details { ..rice(), name: "Soap", is_open: false })
    expect becomes_true(15s, () => tab.is_visible("Save changes"))
    tab.click("Save changes")
    expect tab.is_visible("This has changed to bags of Soap. Check your offer, and send it again.")
    tab.click("Save changes")
    expect tab.is_visible("We're no longer taking offers of this, so your offer can't be changed.")
    expect summary_of(staff, id).stage is :asked and summary_of(staff, id).offered == 500
  })
}

// site/src/renaming.stet says what a new field needs.
test "every field on a donor's forms is guarded against a rename" {
  play(() => {
    Asked { ann, rice_id, id, .. } = request_for_300()
    address: Text = each("/goods/{rice_id}/offer", "/offers/{id}/edit")
    tab = ann.open_tab(address)
    fields = tab.count(css("form.card :is(input, select, textarea)"))
    guarded = tab.count(css(`form.card .guarded [name$="-bags%20of%20Rice"]`))
    expect fields > 0 and guarded == fields
  })
}
