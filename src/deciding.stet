// What staff do with an offer. `moves.make` refuses anyone else.
import calls { Seen }
import server/backend { Tx, User }
import ../share/amounts { Quantity }
import ./good { Note }
import ./moves { Standing }
import ./state { State }

export mutation accept(
  user: User,
  edit db: State,
  edit tx: Tx,
  seen: Seen<Standing>,
  message: Note = "",
) {
  moves.make(edit db, edit tx, user, seen, :accept, message)
}

export mutation ask_for_less(
  user: User,
  edit db: State,
  edit tx: Tx,
  seen: Seen<Standing>,
  quantity: Quantity,
  message: Note = "",
) {
  moves.make(edit db, edit tx, user, seen, :ask(quantity), message)
}

export mutation decline(
  user: User,
  edit db: State,
  edit tx: Tx,
  seen: Seen<Standing>,
  message: Note = "",
) {
  moves.make(edit db, edit tx, user, seen, :decline, message)
}

export mutation set_received(
  user: User,
  edit db: State,
  edit tx: Tx,
  seen: Seen<Standing>,
  is_received: Bool,
) {
  moves.make(edit db, edit tx, user, seen, if is_received { :receive } else { :undo_receipt })
}

// For an agreed gift that isn't coming after all.
export mutation cancel(user: User, edit db: State, edit tx: Tx, seen: Seen<Standing>) {
  moves.make(edit db, edit tx, user, seen, :cancel)
}
