// Plays a generated appeal on the server and on the plain model, and compares them after each step.
import random
import test_tabs
import server/scenarios { TestClient, anonymous }
import ../share/amounts { Money, Prices }
import ./account { joined, signed_in }
import ./board
import ./deciding
import ./giving
import ./goods { Details }
import ./main { play }
import ./offers
import ./savings
import ./testing/model { Appeal, ModelGood, ModelOffer, ModelRequest, follow, value_last }
import ./testing/readings { summary_of }
import ./testing/samples { april, rice }
import ./testing/steps { accept_now, ask_now, change_good, offer_of, seen_by }
import ./testing/timing { let_a_month_pass }

with scenarios

const month_count = 30

fn Appeal.compare(self, staff: TestClient, donor: TestClient) {
  (lines, listed) = (staff.send(Server.savings.report()), staff.send(Server.offers.list()))
  var unmet = copy @goods, values = List<(Text, Int, Int)>()
  for at, good in @goods {
    gifts = @gifts_of(at)
    stocks = follow(good, gifts)
    for i, gift in gifts {
      (used, cents) = value_last(good, stocks[..i + 1], gift.collection)
      values.push((gift.id, used, cents))
      for month in stocks[i].used_in { unmet[at].needs[month] -= 1 }
    }
  }

  expect lines.map(it => (it.id, it.used, it.saving.units)).sorted() == values.sorted()

  overview = anonymous().send(Server.board.overview())
  expect overview.gift_count == @gifts.size and overview.saving.units == values.sum(it => it.2)
  for i, good in unmet {
    expect overview.goods[i].outlook.map(it => Int(it.uncovered)) == good.needs[@month + 1..][..12]
  }

  for open in @open {
    (used, cents) = @value_next(open)
    values.push((open.id, used, cents))
  }

  expect listed.filter_map(it => some((it.id, try it.used, (try it.saving).units))).sorted()
    == values.sorted()

  held = @open.filter(it => @is_held(it)).map(it => (it.id, it.request?.cents))
  expect listed
      .filter(it => it.stage is :held)
      .map(it => (it.id, it.asked_saving?.units))
      .reversed()
    == held

  with_donor = @open.count(it => it.request is not none and not @is_held(it))
  expect donor.send(Server.offers.count_to_answer()) == with_donor
  expect staff.send(Server.offers.count_to_answer()) == @open.size - with_donor
}

fn Appeal.make_offer(edit self, edit rng: random.Rng, donor: TestClient) {
  (good, quantity) = (rng.below(2), 2 + rng.below(250))
  (use_by, collection) = (@month + 1 + rng.below(5), rng.below(5000))
  id = offer_of(donor, @goods[good].id, quantity, april - 1 + use_by, Money.units(collection))
  @open.push(ModelOffer { id, good, quantity, use_by, collection })
}

// The request is left standing, so that anything can happen before it's answered.
fn Appeal.ask(edit self, edit rng: random.Rng, staff: TestClient, at: Int) {
  open = copy @open[at]
  if open.quantity == 1 { return }  // There's no less to ask for.
  quantity = if open.request is some(last) and rng.below(2) == 0 {
    last.quantity
  } else {
    1 + rng.below(open.quantity - 1)
  }

  ask_now(staff, open.id, quantity)
  (_, cents) = @value_next(ModelOffer { ..open, quantity, request: none })
  @open[at].request = ModelRequest { quantity, cents }
}

// The donor tries to approve an offer's request. If it has none, staff accept it, or ask for less
// and are answered at once.
fn Appeal.agree(edit self, edit rng: random.Rng, staff: TestClient, donor: TestClient) {
  at = rng.below(@open.size)
  if @open[at].request is none and rng.below(2) == 0 { @ask(edit rng, staff, at) }
  var gift = ModelOffer { ..@open[at], first: @month + 1 }
  if gift.request is some(request) {
    approving = Server.giving.approve(seen_by(donor, gift.id))
    if @is_held(gift) {
      expect donor.send(approving) fails e and e.message.contains("Our needs have changed")
      return
    }

    donor.send(approving)
    expect summary_of(staff, gift.id).saving is some(saving) and saving.units >= request.cents
    gift.quantity = request.quantity
  } else {
    accept_now(staff, gift.id)
  }

  if rng.below(2) == 0 {
    staff.send(Server.deciding.set_received(seen_by(staff, gift.id), true))
  }

  _ = @open.remove(at)
  @gifts.push(gift)
}

// The donor changes an offer on its form, most often to the number that's asked for.
fn Appeal.change(edit self, edit rng: random.Rng, staff: TestClient, donor: TestClient) {
  at = rng.below(@open.size)
  if @open[at].request is none { @ask(edit rng, staff, at) }
  was = copy @open[at]
  request = was.request else return
  changed = ModelOffer {
    ..was,
    quantity: request.quantity + if rng.below(4) == 0 { was.quantity } else { 0 },
    use_by: if rng.below(2) == 0 { was.use_by } else { @month + 1 + rng.below(5) },
    collection: max(0, was.collection + [-500, 0, 1][rng.below(3)]),
    request: none,
  }

  tab = donor.open_tab("/offers/{was.id}/edit")
  tab.type("How many bags", "{changed.quantity}")
  tab.type("Use by the end of", "{april - 1 + changed.use_by}")
  tab.type("Collection cost ($)", "{Money.units(changed.collection)}")
  if @is_approval(was, changed) {
    tab.click("Approve {request.quantity.with_commas()} bags")
    _ = @open.remove(at)
    @gifts.push(ModelOffer { ..changed, first: @month + 1 })
  } else {
    tab.click("Save changes")
    @open[at] = changed
  }

  tab.close()
}

fn Appeal.lose_gift(edit self, edit rng: random.Rng, staff: TestClient) {
  id = @gifts.remove(rng.below(@gifts.size)).id
  if summary_of(staff, id).stage is :received {
    staff.send(Server.deciding.set_received(seen_by(staff, id), false))
  }

  staff.send(Server.deciding.cancel(seen_by(staff, id)))
}

fn Appeal.edit_good(edit self, edit rng: random.Rng, staff: TestClient) {
  (first, monthly_use) = (@month + 1, 1 + rng.below(150))
  edit good = @goods[rng.below(2)]
  (good.price, good.storage) = (1 + rng.below(500), rng.below(100))
  for month in first..month_count { good.needs[month] = monthly_use }
  prices = Prices { unit_price: Money.units(good.price), storage_cost: Money.units(good.storage) }
  listed = staff.send(Server.goods.details(good.id))
  change_good(staff, good.id, Details { ..listed, prices, monthly_use })
}

test "through a long appeal, the report, the board and the offers match a plain model" (seed: u64)
    with test_tabs {
  set_time_limit(5m)
  play(() => {
    var staff = signed_in("admin"), ann = joined("ann"), appeal = Appeal {}, rng = random.new(seed)
    for name in ["Rice", "Beans"] {
      id = staff.send(Server.goods.add(Details { ..rice(), name }))
      appeal.goods.push(ModelGood {
        id,
        price: 400,
        storage: 25,
        needs: List.filled(month_count, 100),
      })
    }

    for _ in 0..50 {
      match rng.below(17) {
        0..=3 if not appeal.open.is_empty() => appeal.agree(edit rng, staff, ann)
        4 if not appeal.gifts.is_empty() => appeal.lose_gift(edit rng, staff)
        5 | 6 => appeal.edit_good(edit rng, staff)
        7 if appeal.month < 12 => {
          let_a_month_pass()
          appeal.month += 1
          appeal.open.retain(it => it.use_by > appeal.month)  // The others have lapsed.
          (staff, ann) = (signed_in("admin"), signed_in("ann"))
        }
        8..=10 if not appeal.open.is_empty() =>
          appeal.ask(edit rng, staff, rng.below(appeal.open.size))
        11 | 12 if not appeal.open.is_empty() => appeal.change(edit rng, staff, ann)
        else => appeal.make_offer(edit rng, ann)
      }

      appeal.compare(staff, ann)
    }
  })
}
