// These tests break each rule in `State.rules` on purpose. The mutations never do, so nothing else
// would notice if a rule were weakened or removed.
import ../share/months { Month }
import ./testing/rules { rules_allow }
import ./testing/samples { saved_rice }

fn with_rice() -> State {
  var db = State {}
  db.goods.insert("rice", saved_rice())
  db
}

test "only staff can set someone else's name" {
  expect rules_allow(with_rice(), "ann", :donor, db => db.names.put("ann", "Ann"))
  expect not rules_allow(with_rice(), "bo", :donor, db => db.names.put("ann", "Ann"))
  expect rules_allow(with_rice(), "bo", :staff, db => db.names.put("ann", "Ann"))
}

test "only staff change goods, and nobody deletes one" {
  closed = Good { ..saved_rice(), is_open: false }
  id = each("rice", "new")
  expect rules_allow(with_rice(), "sam", :staff, db => db.goods.put(id, closed))
  expect not rules_allow(with_rice(), "ann", :donor, db => db.goods.put(id, closed))
  expect not rules_allow(with_rice(), "sam", :staff, db => db.goods.remove("rice"))
}

fn may_change_use(from: Month) -> Bool {
  var good = saved_rice()
  good.set_monthly_use(each(99, 101), from)
  rules_allow(with_rice(), "sam", :staff, db => db.goods.put("rice", good))
}

// It's January 1970.
test "months that have begun keep their monthly use" {
  expect may_change_use(from: months.of(1970, 2))
  expect not may_change_use(from: each(months.of(1970, 1), months.of(1969, 6), 0))
}
