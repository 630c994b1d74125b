// The staff's account of what the appeal has saved, gift by gift.
import csv
import fields
import server/backend { Now, Staff, User }
import ../share/amounts { Money }
import ../share/valuation { Estimate }
import ./access
import ./sources { Source }
import ./state { State }

pub data GiftLine {
  key id: Text,
  good: Text,
  unit: Text,
  donor: Text,
  is_received: Bool,
  used: Int,
  unused: Int,
  purchases_avoided: Money,
  storage: Money,
  collection: Money,
  saving: Money,
}

pub GiftLine is fields.Fields

export query report(staff: Staff, db: State, now: Now) -> List<GiftLine> {
  gift_lines(db, User.of_staff(staff), now)
}

fn gift_lines(db: State, user: User, now: Moment) -> List<GiftLine> {
  var lines = List<GiftLine>()
  for _, plan in access.plans(db, now) {
    for credit in plan.credits {
      source = Source.of(db, user, credit.gift)
      Estimate { used, unused, purchases_avoided, storage, collection, saving, .. } =
        credit.estimate
      lines.push(GiftLine {
        id: source.offer_id,
        good: plan.good.name,
        unit: plan.good.unit,
        donor: source.donor,
        is_received: source.is_received,
        used,
        unused,
        purchases_avoided,
        storage,
        collection,
        saving,
      })
    }
  }

  lines
}

// ## The download

pub fn as_sheet(db: State, user: User, now: Moment) -> csv.Writer {
  var sheet = csv.Writer.for_people(',', [:words, :words, :words])
  sheet.write_row([
    "Good", "Unit", "Donor", "Received", "Used in time", "Left over", "Purchases avoided",
    "Storage", "Collection", "Real saving",
  ])
  for line in gift_lines(db, user, now) {
    sheet.write_row([
      line.good,
      line.unit,
      line.donor,
      if line.is_received { "yes" } else { "no" },
      "{line.used}",
      "{line.unused}",
      "{line.purchases_avoided}",
      "{line.storage}",
      "{line.collection}",
      "{line.saving}",
    ])
  }

  sheet
}
