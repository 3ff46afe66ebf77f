// What an employee does with a seat, or a teacher does for them. Each mutation takes the session as
// it was shown, so that nobody decides by a time that has since changed.
import calls { Seen }
import server/backend { Tx, User }
import ../share/presses { PressId }
import ../share/slots
import ./notices
import ./sessions { SessionLabel }
import ./state { Learner, Obstacle, State }

export mutation give_up(
  user: User,
  edit db: State,
  edit tx: Tx,
  person_id: Text,
  seen: Seen<SessionLabel>,
  _press: PressId = none,
) {
  learner = db.learner(user, person_id)
  session = as_seen_by(db, learner, seen)
  was = db.place(learner, session.lesson)
  db.give_up(learner, session.group.id, session.lesson, tx.now)
  notices.tell_if_moved(edit db, edit tx, learner, session, was)
}

export mutation take_back(
  user: User,
  edit db: State,
  edit tx: Tx,
  person_id: Text,
  seen: Seen<SessionLabel>,
  _press: PressId = none,
) {
  learner = db.learner(user, person_id)
  session = as_seen_by(db, learner, seen)
  was = db.place(learner, session.lesson)
  db.take_back(learner, session.group.id, session.lesson, tx.now)
  notices.tell_if_moved(edit db, edit tx, learner, session, was)
}

// `forgone` has the other lessons that they were warned of, and have agreed to lose.
export mutation book_makeup(
  user: User,
  edit db: State,
  edit tx: Tx,
  person_id: Text,
  seen: Seen<SessionLabel>,
  forgone: List<Int> = [],
  _press: PressId = none,
) {
  learner = db.learner(user, person_id)
  session = as_seen_by(db, learner, seen)
  was = db.place(learner, session.lesson)
  open = db.open_lessons(learner, tx.now)
  db.book_makeup(learner, session.group.id, session.lesson, tx.now)

  // The screen may be older than a warning. This comes last, so that nobody is asked to confirm
  // what would be refused anyway.
  lost = state.shut_out_by(open, session.lesson, db.session(session.group.id, session.lesson))
  if not lost.all(it => forgone.has(it)) {
    fail calls.invalid(
      "That chair would now rule out {slots.lessons_text(lost)}. Choose it again to confirm."
    )
  }

  notices.tell_if_moved(edit db, edit tx, learner, session, was)
}

// The group is checked first, or someone with none could find out when a session is by guessing.
fn as_seen_by(db: State, learner: Learner, seen: Seen<SessionLabel>) -> SessionLabel {
  if not db.regular_groups.has(learner.id) {
    fail calls.invalid(Obstacle.not_their_lesson.reason(seen.value.lesson))
  }

  sessions.as_seen(db, seen)
}
