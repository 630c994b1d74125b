// How a scene reads back what has happened, from a reply, a screen, a download or the mail.
import test_tabs { BrowserTab, css }
import server/scenarios { Checkpoint, TestClient }
import ../offers { Summary }

pub fn summary_of(client: TestClient, id: Str) -> Summary {
  client.send(Server.offers.list()).first_where(it => it.id == id) else panic("it isn't listed")
}

// The saving, the units used in time, and those left over.
pub fn headline(tab: BrowserTab) -> List<Text> { tab.texts(css(".headline dd")) }

// The download's rows for rice, without the good's name and unit.
pub fn rice_rows(staff: TestClient) -> List<Text> {
  staff.get("/storeroom.csv").body.lines().filter_map(line => {
    some((try line.strip_prefix("Rice,")).replace(",bags,", ","))
  })
}

// The first line of each mail that has reached Ann.
pub fn news_since(since: Checkpoint) -> List<Text> {
  since.outgoing_calls("MAIL ann@example.com").map(it => Text(it.body.lines()[0]))
}
