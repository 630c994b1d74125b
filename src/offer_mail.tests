import server/scenarios { Checkpoint, checkpoint, kill, last_as_reply, set_peer, start, wait }
import ./account { joined }
import ./deciding { accept_now, ask_now, seen_by }
import ./giving { june, offer_of }
import ./goods { staff_with_rice }
import ./main { play }

test "a donor is mailed once about a request for less, and not about their own moves"
    with scenarios {
  play(() => {
    ((staff, rice_id), ann) = (staff_with_rice(), joined("ann"))
    since = checkpoint()
    id = offer_of(ann, rice_id, 1500, june)
    staff.send(Server.deciding.ask_for_less(seen_by(staff, id), 300, "Our shelves are small."))
    ann.send(Server.giving.approve(seen_by(ann, id)))
    wait(20s)
    sent = since.outgoing_calls("MAIL ann@example.com")
    expect sent.size == 1
    expect last_as_reply(sent).body.lines().filter(it => not it.is_blank()) == [
      "You offered 1,500 bags of Rice. Could you give 300 instead? It's only agreed if you approve.",
      "Our shelves are small.",
      "https://app.example/offers/{id}",
    ]
  })
}

// The first line of each mail that has reached Ann.
fn news_since(since: Checkpoint) -> List<Text> {
  since.outgoing_calls("MAIL ann@example.com").map(it => Text(it.body.lines()[0]))
}

// The relay defers whatever mail these steps send.
fn deferred(steps: fn()) {
  set_peer("smtp", :status(451))
  steps()
  wait(2s)
  set_peer("smtp", :ok)
}

const asks_for_200 =
  "You offered 500 bags of Rice. Could you give 200 instead? It's only agreed if you approve."

const declines = "Thank you for offering 500 bags of Rice. We're sorry that we can't take it."

test "a deferred request is dropped once there's later news of its offer" with scenarios {
  play(() => {
    ((staff, rice_id), ann) = (staff_with_rice(), joined("ann"))
    (id, since) = (offer_of(ann, rice_id, 500, june), checkpoint())
    deferred(() => ask_now(staff, id, 300))
    news = each(asks_for_200, declines)
    if news == declines {
      staff.send(Server.deciding.decline(seen_by(staff, id)))
    } else {
      ask_now(staff, id, 200)
    }

    if each(false, true) {
      wait(2s)
      kill()
      start([])
    }

    wait(1h)
    expect news_since(since) == [news]
  })
}

test "a deferred mail is still sent after a step that sends none, or news of another offer"
    with scenarios {
  play(() => {
    ((staff, rice_id), ann) = (staff_with_rice(), joined("ann"))
    (ids, since) = ([0, 1].map(_ => offer_of(ann, rice_id, 500, june)), checkpoint())
    deferred(() => accept_now(staff, ids[0]))
    staff.send(Server.deciding.set_received(seen_by(staff, ids[0]), true))
    staff.send(Server.deciding.decline(seen_by(staff, ids[1])))
    wait(1h)
    expect news_since(since)
      == [declines, "We've accepted your offer of 500 bags of Rice. Thank you!"]
  })
}
