import random
import test_tabs { css }
import server/scenarios { TestClient, anonymous }
import ../share/amounts { Prices }
import ./account { joined, signed_in }
import ./deciding
import ./giving
import ./goods { Details }
import ./main { play }
import ./offers
import ./board
import ./plan { model_storage }
import ./shelf { Stock, gift_of, model_of }
import ./testing/readings { summary_of }
import ./testing/samples { april, june, rice }
import ./testing/steps { accept_now, ask_now, change_good, offer_of, seen_by, staff_with_rice }
import ./testing/timing { let_a_month_pass }

with scenarios

// Two gifts of rice and one of beans are agreed, and the first has arrived. Another offer is open.
fn staff_with_gifts() -> TestClient {
  ((staff, rice_id), ann, bo) = (staff_with_rice(), joined("ann"), joined("bo"))
  beans_id = staff.send(Server.goods.add(Details { ..rice(), name: "Beans" }))
  first = offer_of(ann, rice_id, 160, june)
  accept_now(staff, first)
  staff.send(Server.deciding.set_received(seen_by(staff, first), true))
  accept_now(staff, offer_of(bo, rice_id, 500, june, collection_cost: 30))
  accept_now(staff, offer_of(bo, beans_id, 10, april, collection_cost: 55))
  ask_now(staff, offer_of(ann, beans_id, 90, april), 50)
  staff
}

test "the savings add up by gift, by good and in all" with test_tabs {
  play(() => {
    expect signed_in("admin").open_tab("/savings").is_visible("No gift has been agreed yet.")
    tab = staff_with_gifts().open_tab("/savings")
    expect tab.texts(css(".stats dd"))
      == ["$1,240.00", "$345.00", "$85.00", "$810.00", "$185.00 of it is yet to arrive"]
    expect tab.texts(css("tbody tr > :last-child")) == ["$625.00", "$200.00", "-$15.00"]
    expect tab.texts(css("tbody tr:nth-child(2) > *"))
      == ["Rice", "bo", "140 bags", "360", "$560.00", "$330.00", "$30.00", "$200.00"]

    tab.type("Search", "rice")
    expect tab.texts(css(".stats dd"))[3] == "$825.00"
  })
}

test "only staff can download the savings" {
  play(() => {
    expect staff_with_gifts().get("/savings.csv").body.lines()[1..] == [
      "Rice,bags,ann,yes,160,0,640.00,15.00,0.00,625.00",
      "Rice,bags,bo,no,140,360,560.00,330.00,30.00,200.00",
      `"Beans","bags","bo","no","10","0","40.00","0.00","55.00","-15.00"`,  // A sign is quoted.
    ]

    expect signed_in("ann").get("/savings.csv").status() == 403
    expect anonymous().get("/savings.csv").status() == 401
  })
}

// ## The whole appeal against a plain model

// A model's months count from March 2027, when a scene starts. Its money is in cents.
const month_count = 30

data ModelGood { id: Text, price: Int, storage: Int, needs: List<Int> }
data ModelRequest { quantity: Int, cents: Int }

data ModelOffer {
  id: Text,
  good: Int,
  quantity: Int,
  use_by: Int,
  collection: Int,
  first: Int = 0,
  request: ModelRequest? = none,
}

data Appeal {
  month: Int = 0,
  goods: List<ModelGood> = [],
  open: List<ModelOffer> = [],
  gifts: List<ModelOffer> = [],  // in the order that they were agreed
}

// Follows the units of one good's gifts.
fn follow(good: ModelGood, gifts: [ModelOffer]) -> List<Stock> {
  model_of(good.needs, gifts.map(it => gift_of(it.quantity, it.first, it.use_by)))
}

// Returns how many of the last gift are used, and what they save.
fn value_last(good: ModelGood, stocks: [Stock], collection: Int) -> (Int, Int) {
  last = stocks.size - 1
  added = model_storage(good.needs, stocks) - model_storage(good.needs, stocks[..last])
  used = stocks[last].used_in.size
  (used, good.price * used - good.storage * added - collection)
}

fn Appeal.gifts_of(self, good: Int) -> List<ModelOffer> { @gifts.filter(it => it.good == good) }

// What an open offer would come to if it were agreed now, at the amount that's asked for, if any.
fn Appeal.value_next(self, open: ModelOffer) -> (Int, Int) {
  next = ModelOffer {
    ..open,
    quantity: open.request?.quantity else open.quantity,
    first: @month + 1,
  }

  good = @goods[open.good]
  value_last(good, follow(good, @gifts_of(open.good) + [next]), open.collection)
}

fn Appeal.is_held(self, open: ModelOffer) -> Bool {
  open.request is some(request) and @value_next(open).1 < request.cents
}

fn Appeal.compare(self, staff: TestClient, donor: TestClient) {
  (lines, listed) = (staff.send(Server.savings.report()), staff.send(Server.offers.list()))
  var unmet = copy @goods, values = List<(Text, Int, Int)>()
  for at, good in @goods {
    gifts = @gifts_of(at)
    stocks = follow(good, gifts)
    for i, gift in gifts {
      (used, cents) = value_last(good, stocks[..i + 1], gift.collection)
      values.push((gift.id, used, cents))
      for month in stocks[i].used_in { unmet[at].needs[month] -= 1 }
    }
  }

  expect lines.map(it => (it.id, it.used, it.saving.units)).sorted() == values.sorted()

  overview = anonymous().send(Server.board.overview())
  expect overview.gift_count == @gifts.size and overview.saving.units == values.sum(it => it.2)
  for i, good in unmet {
    expect overview.goods[i].outlook.map(it => Int(it.uncovered)) == good.needs[@month + 1..][..12]
  }

  for open in @open {
    (used, cents) = @value_next(open)
    values.push((open.id, used, cents))
  }

  expect listed.filter_map(it => some((it.id, try it.used, (try it.saving).units))).sorted()
    == values.sorted()

  held = @open.filter(it => @is_held(it)).map(it => (it.id, it.request?.cents))
  expect listed
      .filter(it => it.stage is :held)
      .map(it => (it.id, it.asked_saving?.units))
      .reversed()
    == held

  with_donor = @open.count(it => it.request is not none and not @is_held(it))
  expect donor.send(Server.offers.count_to_answer()) == with_donor
  expect staff.send(Server.offers.count_to_answer()) == @open.size - with_donor
}

fn Appeal.make_offer(edit self, edit rng: random.Rng, donor: TestClient) {
  (good, quantity) = (rng.below(2), 2 + rng.below(250))
  (use_by, collection) = (@month + 1 + rng.below(5), rng.below(5000))
  id = offer_of(donor, @goods[good].id, quantity, april - 1 + use_by, Money.units(collection))
  @open.push(ModelOffer { id, good, quantity, use_by, collection })
}

// The request is left standing, so that anything can happen before it's answered.
fn Appeal.ask(edit self, edit rng: random.Rng, staff: TestClient, at: Int) {
  open = copy @open[at]
  if open.quantity == 1 { return }  // There's no less to ask for.
  quantity = if open.request is some(last) and rng.below(2) == 0 {
    last.quantity
  } else {
    1 + rng.below(open.quantity - 1)
  }

  ask_now(staff, open.id, quantity)
  (_, cents) = @value_next(ModelOffer { ..open, quantity, request: none })
  @open[at].request = ModelRequest { quantity, cents }
}

// The donor tries to approve an offer's request. If it has none, staff accept it, or ask for less
// and are answered at once.
fn Appeal.agree(edit self, edit rng: random.Rng, staff: TestClient, donor: TestClient) {
  at = rng.below(@open.size)
  if @open[at].request is none and rng.below(2) == 0 { @ask(edit rng, staff, at) }
  var gift = ModelOffer { ..@open[at], first: @month + 1 }
  if gift.request is some(request) {
    approving = Server.giving.approve(seen_by(donor, gift.id))
    if @is_held(gift) {
      expect donor.send(approving) fails e and e.message.contains("Our needs have changed")
      return
    }

    donor.send(approving)
    expect summary_of(staff, gift.id).saving is some(saving) and saving.units >= request.cents
    gift.quantity = request.quantity
  } else {
    accept_now(staff, gift.id)
  }

  if rng.below(2) == 0 {
    staff.send(Server.deciding.set_received(seen_by(staff, gift.id), true))
  }

  _ = @open.remove(at)
  @gifts.push(gift)
}

// The donor changes an offer on its form, most often to the number that's asked for.
fn Appeal.change(edit self, edit rng: random.Rng, staff: TestClient, donor: TestClient) {
  at = rng.below(@open.size)
  if @open[at].request is none { @ask(edit rng, staff, at) }
  was = copy @open[at]
  request = was.request else return
  changed = ModelOffer {
    ..was,
    quantity: request.quantity + if rng.below(4) == 0 { was.quantity } else { 0 },
    use_by: if rng.below(2) == 0 { was.use_by } else { @month + 1 + rng.below(5) },
    collection: max(0, was.collection + [-500, 0, 1][rng.below(3)]),
    request: none,
  }

  tab = donor.open_tab("/offers/{was.id}/edit")
  tab.type("How many bags", "{changed.quantity}")
  tab.type("Use by the end of", "{april - 1 + changed.use_by}")
  tab.type("Collection cost ($)", "{Money.units(changed.collection)}")
  if changed.quantity == request.quantity
      and changed.collection <= was.collection
      and @value_next(changed).1 >= request.cents {
    tab.click("Approve {request.quantity.with_commas()} bags")
    _ = @open.remove(at)
    @gifts.push(ModelOffer { ..changed, first: @month + 1 })
  } else {
    tab.click("Save changes")
    @open[at] = changed
  }

  tab.close()
}

fn Appeal.lose_gift(edit self, edit rng: random.Rng, staff: TestClient) {
  id = @gifts.remove(rng.below(@gifts.size)).id
  if summary_of(staff, id).stage is :received {
    staff.send(Server.deciding.set_received(seen_by(staff, id), false))
  }

  staff.send(Server.deciding.cancel(seen_by(staff, id)))
}

fn Appeal.edit_good(edit self, edit rng: random.Rng, staff: TestClient) {
  (first, monthly_use) = (@month + 1, 1 + rng.below(150))
  edit good = @goods[rng.below(2)]
  (good.price, good.storage) = (1 + rng.below(500), rng.below(100))
  for month in first..month_count { good.needs[month] = monthly_use }
  prices = Prices { unit_price: Money.units(good.price), storage_cost: Money.units(good.storage) }
  listed = staff.send(Server.goods.details(good.id))
  change_good(staff, good.id, Details { ..listed, prices, monthly_use })
}

test "through a long appeal, the report, the board and the offers match a plain model" (seed: u64)
    with test_tabs {
  set_time_limit(5m)
  play(() => {
    var staff = signed_in("admin"), ann = joined("ann"), appeal = Appeal {}, rng = random.new(seed)
    for name in ["Rice", "Beans"] {
      id = staff.send(Server.goods.add(Details { ..rice(), name }))
      appeal.goods.push(ModelGood {
        id,
        price: 400,
        storage: 25,
        needs: List.filled(month_count, 100),
      })
    }

    for _ in 0..50 {
      match rng.below(17) {
        0..=3 if not appeal.open.is_empty() => appeal.agree(edit rng, staff, ann)
        4 if not appeal.gifts.is_empty() => appeal.lose_gift(edit rng, staff)
        5 | 6 => appeal.edit_good(edit rng, staff)
        7 if appeal.month < 12 => {
          let_a_month_pass()
          appeal.month += 1
          appeal.open.retain(it => it.use_by > appeal.month)  // The others have lapsed.
          (staff, ann) = (signed_in("admin"), signed_in("ann"))
        }
        8..=10 if not appeal.open.is_empty() =>
          appeal.ask(edit rng, staff, rng.below(appeal.open.size))
        11 | 12 if not appeal.open.is_empty() => appeal.change(edit rng, staff, ann)
        else => appeal.make_offer(edit rng, ann)
      }

      appeal.compare(staff, ann)
    }
  })
}
