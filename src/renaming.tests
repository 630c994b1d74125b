// Staff can change a good's name or unit while a donor has a form half filled in.
import test_tabs { BrowserTab, css }
import server/scenarios { TestClient, wait }
import ../share/amounts { Prices }
import ./account { joined, signed_in }
import ./goods { Details, change_good, rice }
import ./main { play }
import ./offers

with scenarios, test_tabs

fn small_bags() -> Details { Details { ..rice(), name: "Rice, 5 lb" } }

fn large_bags() -> Details {
  Details { ..rice(), name: "Rice, 25 lb", prices: Prices { unit_price: 20, storage_cost: 0.25 } }
}

type WayBack = back | reload | new_tab

// Returns the tab that has the form open again.
fn come_back(donor: TestClient, tab: BrowserTab, way: WayBack, meanwhile: fn()) -> BrowserTab {
  address = tab.address()
  wait(2s)
  if way is :back { tab.click("Board") }
  if way is :new_tab { tab.close() }
  meanwhile()
  wait(2s)
  match way {
    :back => tab.back()
    :reload => tab.reload()
    :new_tab => return donor.open_tab(address)
  }

  tab
}

// Ann types an offer of small bags, and comes back to it after staff have edited them.
fn half_filled(ann: TestClient, edited: Details) -> BrowserTab {
  staff = signed_in("admin")
  rice_id = staff.send(Server.goods.add(small_bags()))
  tab = ann.open_tab("/goods/{rice_id}/offer")
  tab.type("How many bags", "300")
  tab.type("Use by the end of", "Jun 2027")
  come_back(ann, tab, each(WayBack.all), () => change_good(staff, rice_id, edited))
}

fn offers_of(donor: TestClient) -> List<Text> {
  donor.send(Server.offers.list()).map(it => "{it.offered} of {it.good} save {it.saving else 0}")
}

test "one press doesn't send what was typed before a good was renamed" {
  play(() => {
    ann = joined("ann")
    tab = half_filled(ann, large_bags())
    tab.click("Send offer")
    expect offers_of(ann) == []

    tab.type("How many bags", "300")
    tab.type("Use by the end of", "Jun 2027")
    tab.click("Send offer")
    expect offers_of(ann) == ["300 of Rice, 25 lb save 5925.00"]
  })
}

test "typing is put back after a new price, and one press sends it" {
  play(() => {
    (ann, prices) = (joined("ann"), Prices { unit_price: 5, storage_cost: 0.25 })
    half_filled(ann, Details { ..small_bags(), prices }).click("Send offer")
    expect offers_of(ann) == ["300 of Rice, 5 lb save 1425.00"]
  })
}
