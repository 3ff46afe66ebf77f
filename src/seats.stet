// What an employee does with a seat, or a teacher does for them. Each mutation takes the session as
// it was shown, so that nobody decides by a time that has since changed.
import calls { Seen }
import server/backend { Tx, User }
import ./notices
import ./sessions { SessionLabel }
import ./state { State }

export mutation give_up(
  user: User,
  edit db: State,
  edit tx: Tx,
  person_id: Text,
  seen: Seen<SessionLabel>,
) {
  learner = db.learner(user, person_id)
  session = sessions.as_seen(db, seen)
  was = db.place(learner, session.lesson)
  db.give_up(learner, session.group.id, session.lesson, tx.now)
  notices.tell_if_moved(edit db, edit tx, learner, session, was)
}

export mutation take_back(
  user: User,
  edit db: State,
  edit tx: Tx,
  person_id: Text,
  seen: Seen<SessionLabel>,
) {
  learner = db.learner(user, person_id)
  session = sessions.as_seen(db, seen)
  was = db.place(learner, session.lesson)
  db.take_back(learner, session.group.id, session.lesson, tx.now)
  notices.tell_if_moved(edit db, edit tx, learner, session, was)
}

export mutation book_makeup(
  user: User,
  edit db: State,
  edit tx: Tx,
  person_id: Text,
  seen: Seen<SessionLabel>,
) {
  learner = db.learner(user, person_id)
  session = sessions.as_seen(db, seen)
  was = db.place(learner, session.lesson)
  db.book_makeup(learner, session.group.id, session.lesson, tx.now)
  notices.tell_if_moved(edit db, edit tx, learner, session, was)
}
