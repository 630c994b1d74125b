// Scenes start on March 1, 2027, so gifts are used from April.
import server/scenarios { TestClient, anonymous }
import ../share/amounts { Cost, Quantity }
import ../share/months { Month }
import ./account { joined }
import ./goods { Details, change_good, rice, staff_with_rice }
import ./main { play }
import ./offers { Summary }

with scenarios

pub const april = months.of(2027, 4)
pub const may = months.of(2027, 5)
pub const june = months.of(2027, 6)

pub fn offer_of(
  donor: TestClient,
  good_id: Str,
  quantity: Quantity,
  use_by: Month,
  collection_cost: Cost = 0,
) -> Text {
  donor.send(Server.giving.make_offer(good_id, Terms { quantity, use_by, collection_cost }))
}

pub fn summary_of(client: TestClient, id: Str) -> Summary {
  client.send(Server.offers.list()).first_where(it => it.id == id) else panic("it isn't listed")
}

test "an offer is valued, and only its donor and staff see it" {
  play(() => {
    ((staff, rice_id), ann, bo) = (staff_with_rice(), joined("ann"), joined("bo"))
    id = offer_of(ann, rice_id, 250, may, collection_cost: 30)

    // That's 200 bags at $4, less 150 and then 50 stored at $0.25, less $30.
    for client in [staff, ann] {
      summary = summary_of(client, id)
      expect summary.donor == "ann" and summary.used == 200 and summary.saving == 720
    }

    expect bo.send(Server.offers.list()).is_empty()
    expect anonymous().send(Server.offers.list()) fails e and e.kind is :signed_out
  })
}

test "an offer is refused if it's too late, from staff, or for something that isn't wanted" {
  play(() => {
    ((staff, rice_id), ann) = (staff_with_rice(), joined("ann"))
    expect offer_of(ann, rice_id, 10, april - 1) fails e and e.message.contains("from next month")
    expect offer_of(staff, rice_id, 10, may) fails e and e.kind is :forbidden
    expect offer_of(ann, "gold", 10, may) fails e and e.kind is :not_found
    change_good(staff, rice_id, Details { ..rice(), is_open: false })
    expect offer_of(ann, rice_id, 10, may) fails e and e.message.contains("no longer taking offers")
  })
}

test "a good's unit can't change under an offer" {
  play(() => {
    (staff, rice_id) = staff_with_rice()
    _ = offer_of(joined("ann"), rice_id, 10, may)
    expect change_good(staff, rice_id, Details { ..rice(), unit: "tons" }) fails e
      and e.message == "Offers have been made in bags, so the unit can't change."
  })
}
