// What staff do with an offer.
import calls { Seen }
import server/backend { Staff, Tx, User }
import ../share/amounts { Quantity }
import ./good { Note }
import ./moves { Standing }
import ./state { State }

export mutation accept(
  staff: Staff,
  edit db: State,
  edit tx: Tx,
  seen: Seen<Standing>,
  message: Note = "",
) {
  moves.make(edit db, edit tx, User.of_staff(staff), seen, :accept, message)
}

export mutation ask_for_less(
  staff: Staff,
  edit db: State,
  edit tx: Tx,
  seen: Seen<Standing>,
  quantity: Quantity,
  message: Note = "",
) {
  moves.make(edit db, edit tx, User.of_staff(staff), seen, :ask(quantity), message)
}

export mutation decline(
  staff: Staff,
  edit db: State,
  edit tx: Tx,
  seen: Seen<Standing>,
  message: Note = "",
) {
  moves.make(edit db, edit tx, User.of_staff(staff), seen, :decline, message)
}

export mutation set_received(
  staff: Staff,
  edit db: State,
  edit tx: Tx,
  seen: Seen<Standing>,
  is_received: Bool,
) {
  moves.make(
    edit db,
    edit tx,
    User.of_staff(staff),
    seen,
    if is_received { :receive } else { :undo_receipt },
  )
}

// For an agreed gift that isn't coming after all.
export mutation cancel(staff: Staff, edit db: State, edit tx: Tx, seen: Seen<Standing>) {
  moves.make(edit db, edit tx, User.of_staff(staff), seen, :cancel)
}
