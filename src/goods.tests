import test_tabs { css, open_tab }
import server/scenarios { anonymous, day, move_clock }
import ./account { joined, signed_in }
import ./board
import ./main { play }
import ./testing/samples { may, rice, saved_rice }
import ./testing/steps { change_good, offer_of, staff_with_rice }

with scenarios

fn named(name: Str) -> Details { Details { ..rice(), name } }

test "staff list a good, after being told of a mistake" with test_tabs {
  play(() => {
    staff = signed_in("admin")
    tab = staff.open_tab("/")
    tab.click("Add a good")
    tab.type("Name", "Rice")
    tab.type("Unit", "bags")
    tab.type("Monthly use", "100")
    tab.type("Unit price ($)", "0")
    tab.type("Monthly storage cost ($)", "0.25")
    tab.click("Add to the board")
    expect tab.is_visible("Enter a price from 0.01 to 100,000.")

    tab.type("Unit price ($)", "4")
    tab.click("Add to the board")
    expect open_tab("/", browser: "visitor").texts(css(".goods h3")) == ["Rice"]
    expect anonymous().send(Server.board.overview()).goods[0].details == rice()
  })
}

test "a closed good leaves the public board, but staff still see it" with test_tabs {
  play(() => {
    (staff, id) = staff_with_rice()
    tab = staff.open_tab("/goods/{id}/edit")
    tab.click("Open to new offers")
    tab.click("Save")
    expect tab.is_visible("Rice") and tab.is_visible("Closed")
    expect joined("ann").send(Server.board.overview()).goods.is_empty()
  })
}

test "a good can't be listed twice, however it's spelled" {
  play(() => {
    (staff, _) = staff_with_rice()
    again = Details { ..rice(), name: " RICE " }
    expect staff.send(Server.goods.add(again)) fails e and e.message.contains("already listed")
    beans = staff.send(Server.goods.add(Details { ..rice(), name: "Beans" }))
    expect change_good(staff, beans, again) fails e and e.message.contains("already listed")
  })
}

test "a second space doesn't make another good" {
  play(() => {
    staff = signed_in("admin")
    _ = staff.send(Server.goods.add(Details { ..rice(), name: "Brown rice" }))
    again = Details { ..rice(), name: "Brown  rice" }
    expect staff.send(Server.goods.add(again)) fails e and e.message.contains("already listed")
  })
}

test "a curly apostrophe or a missing space doesn't make another good, but a missing point does" {
  play(() => {
    staff = signed_in("admin")
    ids = ["Children's coats", "Rice 5 lb", "Oil 1.5 l"].map(
      name => staff.send(Server.goods.add(named(name)))
    )
    again = named(each("Children’s coats", "Rice 5lb"))
    expect staff.send(Server.goods.add(again)) fails e and e.message.contains("already listed")
    expect change_good(staff, ids[2], again) fails e and e.message.contains("already listed")

    _ = staff.send(Server.goods.add(named("Oil 15 l")))
    change_good(staff, ids[1], named("Rice 5lb"))
    expect staff.send(Server.board.overview()).goods.map(it => Text(it.details.name))
      == ["Children's coats", "Rice 5lb", "Oil 1.5 l", "Oil 15 l"]
  })
}

// Spaces and invisible characters, as come with a name that's pasted from a page or a spreadsheet.
table Gap  | text: Str {
  space    | " "
  tab      | "\t"
  line     | "\n"
  no_break | "\u{a0}"
  narrow   | "\u{202f}"
}

table Invisible | text: Str {
  nothing       | ""
  zero_width    | "\u{200b}"
  soft_hyphen   | "\u{ad}"
  direction     | "\u{200e}"
  order_mark    | "\u{feff}"
}

// Each good's id is its name.
fn listing(names: [Str]) -> State {
  var db = State {}
  for name in names { db.goods.insert(name, Good { ..saved_rice(), name }) }

  db
}

test "names that read alike are one good, and names that don't are two" (
  gaps: List<(Gap, Invisible)>,
  hidden: Invisible,
  is_upper: Bool,
) {
  db = listing(["Brown rice"])
  gap = gaps.map(it => "{it.0.text}{it.1.text}").join("")
  brown = if is_upper { "BRO{hidden.text}WN" } else { "bro{hidden.text}wn" }
  check_name_is_free(db, "new", "{brown}{gap}rice{gap}flour")
  again: Text = each("{brown}{gap}rice", "{gap}{brown}{gap}rice{gap}")
  expect check_name_is_free(db, "new", again) fails e and e.message.contains("already listed")
}

// What a name is made of, and the ways of writing each, between bars.
table Sign   | spellings: Str {
  letter     | "s|S"
  accented   | "é|É|e\u{301}"
  digit      | "5"
  apostrophe | "'|’|‘|‚|‛|ʼ"
  quote      | "\"|”|“|„|\u{201f}"
  point      | "."
  comma      | ","
  hyphen     | "-"
  dash       | "–"
}

data Writing { spelling: u8, gap: Gap?, hidden: Invisible }

fn written(sign: Sign, how: Writing) -> Text {
  spellings = sign.spellings.split('|').list()
  "{spellings[Int(how.spelling) % spellings.size]}{how.gap?.text else ""}{how.hidden.text}"
}

test "two names are one good just when they have the same signs, however those are written" (
  signs: List<(Sign, Writing, Writing)>,
  how: Writing,
) {
  shared = signs[..min(signs.size, 10)]
  (first, second) = (shared.map(it => written(it.0, it.1)), shared.map(it => written(it.0, it.2)))
  listed = each(Sign.all)
  db = listing([
    "Oil{written(listed, Writing { spelling: 0, gap: none, hidden: :nothing })}{first.join("")}",
  ])
  check_name_is_free(db, "new", "Oil{second.join("")}")
  for sign in Sign.all {
    name: Text = "Oil{written(sign, how)}{second.join("")}"
    if sign == listed {
      expect check_name_is_free(db, "new", name) fails e and e.message.contains("already listed")
    } else {
      check_name_is_free(db, "new", name)
    }
  }
}

test "a good that was saved beside its like can keep its name, but no third can join them" {
  twin = each("Cook's  rice", "Cook’s rice", "Cook'srice")
  db = listing(["Cook's rice", twin])
  for name in ["Cook's rice", twin] { check_name_is_free(db, name, name) }
  expect check_name_is_free(db, "new", twin) fails _
}

test "a good's unit can't change under an offer" {
  play(() => {
    (staff, rice_id) = staff_with_rice()
    _ = offer_of(joined("ann"), rice_id, 10, may)
    expect change_good(staff, rice_id, Details { ..rice(), unit: "tons" }) fails e
      and e.message == "Offers have been made in bags, so the unit can't change."
  })
}

test "an edit from a screen that's behind doesn't undo a colleague's" {
  play(() => {
    (staff, id) = staff_with_rice()
    change_good(staff, id, Details { ..rice(), monthly_use: 80 })
    behind = Edit.of(rice(), Details { ..rice(), monthly_use: 120 })
    expect staff.send(Server.goods.update(id, behind)) fails e and e.code == "changed_elsewhere"
    expect staff.send(Server.goods.details(id)).monthly_use == 80
  })
}

test "a change of monthly use applies from next month, even after one made while the clock ran ahead" {
  play(() => {
    (_, id) = staff_with_rice()
    move_clock(day * 366)
    change_good(signed_in("admin"), id, Details { ..rice(), monthly_use: 80 })
    move_clock(day * -366)
    change_good(signed_in("admin"), id, Details { ..rice(), monthly_use: 30 })
    expect anonymous().send(Server.board.wanted(id)).outlook.all(it => it.need == 30)
  })
}

// README.md gives this limit and its remedy.
test "a monthly use that was saved while the clock ran ahead is brought forward by way of another" {
  play(() => {
    (_, id) = staff_with_rice()
    wanted = Details { ..rice(), monthly_use: 80 }
    move_clock(day * 366)
    change_good(signed_in("admin"), id, wanted)
    move_clock(day * -366)
    staff = signed_in("admin")
    change_good(staff, id, wanted)
    expect staff.send(Server.board.wanted(id)).outlook.all(it => it.need == 100)

    change_good(staff, id, Details { ..wanted, monthly_use: 81 })
    change_good(staff, id, wanted)
    expect staff.send(Server.board.wanted(id)).outlook.all(it => it.need == 80)
  })
}

test "a donor can't add or edit a good" with test_tabs {
  play(() => {
    ((_, id), ann) = (staff_with_rice(), joined("ann"))
    expect not ann.open_tab("/").is_visible("Add a good")
    expect ann.open_tab("/new-good").is_visible("Only staff can add goods.")
    expect ann.send(Server.goods.add(rice())) fails e and e.kind is :forbidden
    expect ann.send(Server.goods.update(id, Edit.of(rice(), rice()))) fails e
      and e.kind is :forbidden
  })
}
