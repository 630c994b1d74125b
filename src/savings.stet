// The staff's account of what the appeal has saved, gift by gift.
import csv
import error
import fields
import server/backend { Now, Staff, User }
import server/http { Request }
import server/sheets
import server/verbs { Verbs }
import ../share/amounts { Money }
import ../share/valuation { Estimate }
import ./access
import ./account
import ./state { State, database }

pub data GiftLine {
  key id: Text,
  good: Text,
  unit: Text,
  donor: Text,
  is_received: Bool,
  used: Int,
  unused: Int,
  purchases_avoided: Money,
  storage: Money,
  collection: Money,
  saving: Money,
}

pub GiftLine is fields.Fields

export query report(staff: Staff, db: State, now: Now) -> List<GiftLine> {
  gift_lines(db, User.of_staff(staff), now)
}

fn gift_lines(db: State, user: User, now: Moment) -> List<GiftLine> {
  var lines = List<GiftLine>()
  for _, plan in access.plans(db, now) {
    for credit in plan.credits {
      found = access.offer(db, user, credit.gift.offer_id)
      Estimate { used, unused, purchases_avoided, storage, collection, saving, .. } =
        credit.estimate
      lines.push(GiftLine {
        id: found.id,
        good: plan.good.name,
        unit: plan.good.unit,
        donor: account.name_of(db, found.donor_id),
        is_received: found.offer.status is :received(_),
        used,
        unused,
        purchases_avoided,
        storage,
        collection,
        saving,
      })
    }
  }

  lines
}

pub fn add_download(edit router: backend.Router) {
  router.read("GET /savings.csv", (staff: Staff, request: Request) => {
    now = Clock.now()
    database.read(request, db => {
      lines = gift_lines(db, User.of_staff(staff), now) catch e {
        fail error.other("savings: {e.message}")
      }

      sheets.download("savings.csv", as_sheet(lines))
    })
  })
}

fn as_sheet(lines: [GiftLine]) -> csv.Writer {
  var sheet = csv.Writer.for_people(',', [:words, :words, :words])
  sheet.write_row([
    "Good", "Unit", "Donor", "Received", "Used in time", "Left over", "Purchases avoided",
    "Storage", "Collection", "Real saving",
  ])
  for line in lines {
    sheet.write_row([
      line.good,
      line.unit,
      line.donor,
      if line.is_received { "yes" } else { "no" },
      "{line.used}",
      "{line.unused}",
      "{line.purchases_avoided}",
      "{line.storage}",
      "{line.collection}",
      "{line.saving}",
    ])
  }

  sheet
}
