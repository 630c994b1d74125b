import server/scenarios { checkpoint, last_as_reply, wait }
import ./account { joined }
import ./deciding { seen_by }
import ./giving { june, offer_of }
import ./goods { staff_with_rice }
import ./main { play }

test "a donor is mailed once about a request for less, and not about their own moves"
    with scenarios {
  play(() => {
    ((staff, rice_id), ann) = (staff_with_rice(), joined("ann"))
    since = checkpoint()
    id = offer_of(ann, rice_id, 1500, june)
    staff.send(Server.deciding.ask_for_less(seen_by(staff, id), 300, "Our shelves are small."))
    ann.send(Server.giving.approve(seen_by(ann, id)))
    wait(20s)
    sent = since.outgoing_calls("MAIL ann@example.com")
    expect sent.size == 1
    expect last_as_reply(sent).body.lines().filter(it => not it.is_blank()) == [
      "You offered 1,500 bags of Rice. Could you give 300 instead? It's only agreed if you approve.",
      "Our shelves are small.",
      "https://app.example/offers/{id}",
    ]
  })
}
