// How staff list the goods that they expect to buy.
import calls { Edit }
import unicode
import server/backend { Staff, Tx }
import ../share/amounts { Prices, Quantity }
import ../share/months
import ./access
import ./good { Good, GoodName, Note, Unit }
import ./state { State }

pub data Details {
  name: GoodName,
  unit: Unit,
  description: Note = "",
  prices: Prices,
  monthly_use: Quantity,
  is_open: Bool = true,
}

pub fn Details.of(good: Good) -> Details {
  Good { name, unit, description, prices, monthly_use, is_open, .. } = good
  Details { name, unit, description, prices, monthly_use, is_open }
}

export query details(_: Staff, db: State, id: Text) -> Details { Details.of(access.good(db, id)) }

export mutation add(_: Staff, edit db: State, edit tx: Tx, entered: Details) -> Text {
  id = tx.new_id()
  Details { name, unit, description, prices, monthly_use, is_open } = entered
  check_name_is_free(db, id, name)
  db.goods.insert(id, Good { name, unit, description, prices, monthly_use, is_open })
  id
}

export mutation update(
  _: Staff,
  edit db: State,
  edit tx: Tx,
  id: Text,
  change: Edit<Details>,
) -> Details {
  var good = access.good(db, id)
  entered = change.over(Details.of(good))
  Details { name, unit, description, prices, monthly_use, is_open } = entered
  check_name_is_free(db, id, name)
  if unit != good.unit and db.has_offers(id) {
    fail calls.invalid(
      "Offers have been made in {good.unit}, so the unit can't change.",
      field: "unit",
    )
  }

  good.set_monthly_use(monthly_use, from: months.first_usable(tx.now))
  db.goods.put(id, Good { ..good, name, unit, description, prices, is_open })
  entered
}

// If a good were listed twice, two gifts could each be credited with the same need.
fn check_name_is_free(db: State, id: Str, name: Str) {
  // If two saved goods are already alike, staff can still edit them, so as to close one.
  if db.goods.get(id)?.name == name { return }
  key = as_read(name)
  for row in db.goods.all() {
    if row.key() != id and as_read(row.value().name) == key {
      fail calls.invalid("That's already listed. Edit or reopen it from the board.", field: "name")
    }
  }
}

// A name without its case, its spaces, its invisible characters or the curl of its quotation marks,
// which don't tell goods apart.
fn as_read(name: Str) -> Text {
  var visible = ""
  for c in name.chars {
    if not unicode.is_default_ignorable(c) { visible.push_char(c) }
  }

  var key = ""
  for c in unicode.name_key(unicode.words(visible).join("")).chars {
    match c {
      '‘' | '’' | '‚' | '‛' | 'ʼ' => key.add("'")
      '“' | '”' | '„' | '\u{201f}' => key.add("\"")
      else => key.push_char(c)
    }
  }

  key
}
