// These tests break each rule in `State.rules` on purpose. The mutations never do, so nothing else
// would notice if a rule were weakened or removed.
import ../share/amounts { Prices }
import ../share/months { Month }

// Returns whether the rules let `user_id` make this edit, starting from a State that lists
// rice.
fn is_allowed(user_id: Str, role: Int = 0, make_edit: fn(edit State)) -> Bool {
  var before = State {}
  before.goods.insert("rice", rice())
  var after = copy before, tx = saved_state.fake_tx(user_id, Moment.epoch(), role)
  make_edit(edit after)
  saved_state.run_rules(before, after, edit tx)
  tx.broken_rule is none  // It's an Error, whose text() is the rule's message, or else its name.
}

test "only staff can set someone else's name" {
  expect is_allowed("ann", current => current.names.put("ann", "Ann"))
  expect not is_allowed("bo", current => current.names.put("ann", "Ann"))
  expect is_allowed("bo", Role.staff.rank(), current => current.names.put("ann", "Ann"))
}

fn rice() -> Good {
  Good {
    name: "Rice",
    unit: "bags",
    prices: Prices { unit_price: 4, storage_cost: 0.25 },
    monthly_use: 100,
  }
}

test "only staff change goods, and nobody deletes one" {
  staff = Role.staff.rank()
  closed = Good { ..rice(), is_open: false }
  id = each("rice", "new")
  expect is_allowed("sam", staff, current => current.goods.put(id, closed))
  expect not is_allowed("ann", current => current.goods.put(id, closed))
  expect not is_allowed("sam", staff, current => current.goods.remove("rice"))
}

fn may_change_use(from: Month) -> Bool {
  var good = rice()
  good.set_monthly_use(each(99, 101), from)
  is_allowed("sam", Role.staff.rank(), current => current.goods.put("rice", good))
}

// It's January 1970.
test "months that have begun keep their monthly use" {
  expect may_change_use(from: months.of(1970, 2))
  expect not may_change_use(from: each(months.of(1970, 1), months.of(1969, 6), 0))
}
