// What the five buttons for one person's seat in one session have in common, and where they differ.
// seats.stet and rosters.stet export them.
import calls { Seen }
import server/backend { Staff, Tx, User }
import ../share/slots
import ./notices { ListDeed }
import ./sessions { SessionLabel }
import ./state { Learner, Obstacle, State }

pub type SeatChange =
  | give_up
  | take_back
  | book_makeup(forgone: List<Int>)
  | mark_absent(Staff)
  | mark_present(Staff)

// It takes the session as it was shown, so that nobody decides by a time that has since changed.
pub fn make(
  edit db: State,
  edit tx: Tx,
  user: User,
  person_id: Str,
  seen: Seen<SessionLabel>,
  change: SeatChange,
) {
  learner = db.learner(user, person_id)

  // The group is checked first, or someone with none could find out when a session is by guessing.
  // A teacher may correct a past list for someone who has since left.
  is_correction = change is :mark_absent(_) | :mark_present(_)
  if not is_correction and not db.regular_groups.has(learner.id) {
    fail calls.invalid(Obstacle.not_their_lesson.reason(seen.value.lesson))
  }

  session = sessions.as_seen(db, seen)
  (group_id, lesson) = (session.group.id, session.lesson)
  was = db.place(learner, lesson)
  match change {
    :give_up => db.give_up(learner, group_id, lesson, tx.now)
    :take_back => db.take_back(learner, group_id, lesson, tx.now)
    :book_makeup(forgone) => book_as_warned(edit db, learner, group_id, lesson, forgone, tx.now)
    :mark_absent(staff) => db.mark_absent(staff, tx, person_id, group_id, lesson)
    :mark_present(staff) => db.mark_present(staff, tx, person_id, group_id, lesson)
  }

  // A press on an old screen may have changed nothing.
  place = db.place(learner, lesson)
  if place?.group_id == was?.group_id { return }
  deed: ListDeed = if place is none { :taken_off } else { :put_on }
  notices.tell_of_list(edit db, edit tx, learner.id, deed, "lesson {session.phrase()}")
}

// Fails if the chair shuts out a lesson that isn't in `forgone`.
fn book_as_warned(
  edit db: State,
  learner: Learner,
  group_id: Str,
  lesson: Int,
  forgone: [Int],
  now: Moment,
) {
  open = db.open_lessons(learner, now)
  db.book_makeup(learner, group_id, lesson, now)

  // The screen may be older than a warning. This comes last, so that nobody is asked to confirm
  // what would be refused anyway.
  lost = state.shut_out_by(open, lesson, db.session(group_id, lesson))
  if not lost.all(it => forgone.has(it)) {
    fail calls.invalid(
      "That chair would now rule out {slots.lessons_text(lost)}. Choose it again to confirm."
    )
  }
}
