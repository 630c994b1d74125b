import random
import server/private_rows { Private }
import server/scenarios {
  PeerResponse, checkpoint, kill, last_as_reply, listen_at, move_clock, set_peer, start, wait,
  write,
}
import ./account { joined }
import ./deciding
import ./giving
import ./main { play }
import ./offer { Event, Offer, Terms }
import ./testing/readings { news_since, summary_of }
import ./testing/samples { june }
import ./testing/steps {
  Asked, accept_now, ask_now, offer_of, request_for_300, seen_by, staff_with_rice,
}

test "a donor is mailed once about a request for less, and not about their own moves"
    with scenarios {
  play(() => {
    ((staff, rice_id), ann) = (staff_with_rice(), joined("ann"))
    since = checkpoint()
    id = offer_of(ann, rice_id, 1500, june)
    staff.send(Server.deciding.ask_for_less(seen_by(staff, id), 300, "Our shelves are small."))
    ann.send(Server.giving.approve(seen_by(ann, id)))
    wait(20s)
    sent = since.outgoing_calls("MAIL ann@example.com")
    expect sent.size == 1
    expect last_as_reply(sent).body.lines().filter(it => not it.is_blank()) == [
      "You offered 1,500 bags of Rice. Could you give 300 instead? It's only agreed if you approve.",
      "Our shelves are small.",
      "https://app.example/offers/{id}",
    ]
  })
}

// The relay defers whatever mail these steps send.
fn deferred(steps: fn()) {
  set_peer("smtp", :status(451))
  steps()
  wait(2s)
  set_peer("smtp", :ok)
}

const asks_for_200 =
  "You offered 500 bags of Rice. Could you give 200 instead? It's only agreed if you approve."

const declines = "Thank you for offering 500 bags of Rice. We're sorry that we can't take it."

test "a deferred request is dropped once there's later news of its offer" with scenarios {
  play(() => {
    ((staff, rice_id), ann) = (staff_with_rice(), joined("ann"))
    (id, since) = (offer_of(ann, rice_id, 500, june), checkpoint())
    deferred(() => ask_now(staff, id, 300))
    news = each(asks_for_200, declines)
    if news == declines {
      staff.send(Server.deciding.decline(seen_by(staff, id)))
    } else {
      ask_now(staff, id, 200)
    }

    if each(false, true) {
      wait(2s)
      kill()
      start([])
    }

    wait(1h)
    expect news_since(since) == [news]
  })
}

test "a deferred acceptance is dropped once the gift has fallen through" with scenarios {
  play(() => {
    Asked { staff, id, .. } = request_for_300()
    wait(20s)
    since = checkpoint()
    deferred(() => accept_now(staff, id))
    staff.send(Server.deciding.cancel(seen_by(staff, id)))
    wait(1h)
    expect news_since(since) == ["We've recorded that your gift of Rice has fallen through."]
  })
}

test "a deferred mail is still sent after a step that sends none, or news of another offer"
    with scenarios {
  play(() => {
    ((staff, rice_id), ann) = (staff_with_rice(), joined("ann"))
    (ids, since) = ([0, 1].map(_ => offer_of(ann, rice_id, 500, june)), checkpoint())
    deferred(() => accept_now(staff, ids[0]))
    staff.send(Server.deciding.set_received(seen_by(staff, ids[0]), true))
    staff.send(Server.deciding.decline(seen_by(staff, ids[1])))
    wait(1h)
    expect news_since(since)
      == [declines, "We've accepted your offer of 500 bags of Rice. Thank you!"]
  })
}

const relay_moods: List<PeerResponse> = [:ok, :status(451), :down, :drop, :stall, :slow(20s)]

test "whatever the relay does, an offer's news never goes backward, and the latest arrives" (
  seed: u64,
) with scenarios {
  set_time_limit(2m)
  play(() => {
    ((staff, rice_id), ann) = (staff_with_rice(), joined("ann"))
    (ids, since) = ([0, 1].map(_ => offer_of(ann, rice_id, 500, june)), checkpoint())

    // Each mail ends with the number of its step. `latest` has each offer's last.
    var rng = random.new(seed), latest = Map<Text, Int>()
    for step in 0..10 {
      set_peer("smtp", relay_moods[rng.below(relay_moods.size)], optional: true)
      id = ids[rng.below(2)]
      (seen, stage, number) = (seen_by(staff, id), summary_of(staff, id).stage, "{step}")
      match (stage, rng.below(8)) {
        (:agreed, _) => staff.send(Server.deciding.set_received(seen, true))
        (:received | :declined, _) => {}
        (:asked, 0) => ann.send(Server.giving.keep_whole(seen_by(ann, id)))
        (_, choice) => {
          staff.send(match choice {
            1 => Server.deciding.accept(seen, number)
            2 => Server.deciding.decline(seen, number)
            else => Server.deciding.ask_for_less(seen, 1 + rng.below(2), number)
          })

          latest[id] = step
        }
      }

      match rng.below(6) {
        0 => {
          kill()
          start([])
        }
        1 => move_clock(-10m)
        2 => wait(6m, jumps: 10)
        3 => {}
        else => wait(2s)
      }
    }

    set_peer("smtp", :ok, optional: true)
    wait(3h)
    for id, last in latest {
      mails = since.outgoing_calls("MAIL ann@example.com").filter(it => it.body.contains(id))
      steps = mails.flat_map(it => it.body.lines().filter_map(line => line.to_int()))
      expect steps == steps.sorted() and steps.last() == last
    }
  })
}

// Two mails that the relay has at once could leave it in either order.
test "later news waits until the relay has answered for the earlier" with scenarios {
  play(() => {
    ((staff, rice_id), ann) = (staff_with_rice(), joined("ann"))
    (id, since) = (offer_of(ann, rice_id, 500, june), checkpoint())
    set_peer("smtp", :slow(20s))
    ask_now(staff, id, 300)
    wait(2s)
    ask_now(staff, id, 200)
    wait(15s)
    expect news_since(since).size == 1
    wait(1m)
    expect news_since(since)[1..] == [asks_for_200]
  })
}

test "a mail isn't completed if later news comes while the relay is slow to start" with scenarios {
  play(() => {
    ((staff, rice_id), ann) = (staff_with_rice(), joined("ann"))
    id = offer_of(ann, rice_id, 500, june)
    kill()
    listen_at("relay", 2525)
    start(["SMTP=127.0.0.1:2525"])
    ask_now(staff, id, 300)
    _ = write("relay", "220 relay\r\n", 2s)
    is_overtaken = each(true, false)
    if is_overtaken { ask_now(staff, id, 200) }
    for _ in ["EHLO", "MAIL", "RCPT"] { _ = write("relay", "250 OK\r\n", 2s) }
    letter = write("relay", "354 Go on\r\n", 2s).map(it => it.body).join("")
    expect letter.ends_with("\r\n.\r\n") == not is_overtaken
  })
}

test "a notice that was saved without its place goes by the time" {
  terms = Terms { quantity: 500, use_by: june }
  steps: List<Move> = [:propose(terms), :ask(300), :ask(200), :approve(200), :receive]
  var history = List<Event>(), db = State {}
  for i, move in steps {
    history.push(Event { move, message: "", user_id: "", at: Moment.epoch() + 1ms * i })
  }

  db.offers.insert("1", Private("ann", Offer { good_id: "rice", terms, history }))
  saved = json.decode<Notice>(`{"donor_id": "ann", "offer_id": "1", "text": "Could you?"}`)
  expect is_overtaken(db, saved, history[1].at) and not is_overtaken(db, saved, history[2].at)
}
