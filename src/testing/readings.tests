// How a scene reads back what has happened, from a reply, a screen, a download or the mail.
import test_tabs { BrowserTab, css }
import server/scenarios { Checkpoint, TestClient }
import ../offers { Summary }

pub fn summary_of(client: TestClient, id: Str) -> Summary {
  client.send(Server.offers.list()).first_where(it => it.id == id) else panic("it isn't listed")
}

// An offer's stage and figures, as in "agreed: 300 used of 500 offered, saving 1085.00".
pub fn outcome(client: TestClient, id: Str) -> Text {
  Summary { stage, offered, used, saving, .. } = summary_of(client, id)
  match (used, saving) {
    (some(units), some(amount)) =>
      "{stage.name}: {units} used of {offered} offered, saving {amount}"
    (none, none) => "{stage.name}: {offered} offered"
    else => panic("an offer has both figures or neither")
  }
}

// The saving, the units used in time, and those left over.
pub fn headline(tab: BrowserTab) -> List<Text> { tab.texts(css(".headline dd")) }

// The download's rows for rice, without the good's name and unit.
pub fn rice_rows(staff: TestClient) -> List<Text> {
  staff.get("/storeroom.csv").body.lines().filter_map(line => {
    some((try line.strip_prefix("Rice,")).replace(",bags,", ","))
  })
}

// The first line of each mail that has reached Ann.
pub fn news_since(since: Checkpoint) -> List<Text> {
  since.outgoing_calls("MAIL ann@example.com").map(it => Text(it.body.lines()[0]))
}
