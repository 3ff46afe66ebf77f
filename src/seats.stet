// What an employee does with a seat, or a teacher does for them.
import calls { Seen }
import server/backend { Tx, User }
import ../share/presses { PressId }
import ./seat_changes
import ./sessions { SessionLabel }
import ./state { State }

export mutation give_up(
  user: User,
  edit db: State,
  edit tx: Tx,
  person_id: Text,
  seen: Seen<SessionLabel>,
  _press: PressId = none,
) {
  seat_changes.make(edit db, edit tx, user, person_id, seen, :give_up)
}

export mutation take_back(
  user: User,
  edit db: State,
  edit tx: Tx,
  person_id: Text,
  seen: Seen<SessionLabel>,
  _press: PressId = none,
) {
  seat_changes.make(edit db, edit tx, user, person_id, seen, :take_back)
}

// `forgone` has the other lessons that they were warned of, and have agreed to lose.
export mutation book_makeup(
  user: User,
  edit db: State,
  edit tx: Tx,
  person_id: Text,
  seen: Seen<SessionLabel>,
  forgone: List<Int> = [],
  _press: PressId = none,
) {
  seat_changes.make(edit db, edit tx, user, person_id, seen, :book_makeup(forgone))
}
