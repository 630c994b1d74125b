// A request for less is on hold while its amount would save less than it did when staff asked.
import server/scenarios { TestClient, anonymous }
import ./account { joined }
import ./board
import ./deciding { accept_now, ask_now, seen_by }
import ./giving { june, offer_of }
import ./goods { staff_with_rice }
import ./main { play }

with scenarios

data Request { staff: TestClient, ann: TestClient, rice_id: Text, id: Text }

// Ann has offered 500 bags to use by June, with $40 to collect. Staff have asked for 300, which
// would save $1,085.
fn request_for_300() -> Request {
  ((staff, rice_id), ann) = (staff_with_rice(), joined("ann"))
  id = offer_of(ann, rice_id, 500, june, collection_cost: 40)
  ask_now(staff, id, 300)
  Request { staff, ann, rice_id, id }
}

test "a donor can't approve an amount that has become a loss" {
  play(() => {
    Request { staff, ann, rice_id, id } = request_for_300()
    approving = Server.giving.approve(seen_by(ann, id))
    accept_now(staff, offer_of(joined("bo"), rice_id, 300, june))
    _ = ann.post_call(approving)
    expect anonymous().send(Server.board.overview()).saving == 1125
  })
}
