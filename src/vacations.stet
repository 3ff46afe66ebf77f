// What an employee does with all their seats on some days, or a teacher does for them.
import calls
import time
import server/backend { Tx, User }
import ./notices
import ./sessions { SessionLabel }
import ./state { Learner, Period, State }

// What's entered. With no last day, it's just the first.
pub data Days { first_day: time.Date, last_day: time.Date? }

fn Days.checked(self) -> Period {
  last_day = @last_day else @first_day
  if last_day < @first_day {
    fail calls.invalid("The last day can't be before the first.", field: "last_day")
  }

  Period { first_day: @first_day, last_day }
}

// The list that someone has come off for a lesson, and the one that they've been put on.
pub data Change { key lesson: Int, left: SessionLabel?, joined: SessionLabel? }

// A session of their group's that they couldn't be put back in.
pub data Refusal { session: SessionLabel, reason: Text }

pub data Outcome { changes: List<Change>, refusals: List<Refusal> = [] }

export mutation go_away(
  user: User,
  edit db: State,
  edit tx: Tx,
  person_id: Text,
  days: Days,
) -> Outcome {
  learner = db.learner(user, person_id)
  before = copy db
  db.go_away(learner, days.checked(), tx.now)
  changes = changes_between(before, db, learner)
  tell_of(edit db, edit tx, learner, "taken you off", changes)
  Outcome { changes }
}

export mutation come_back(
  user: User,
  edit db: State,
  edit tx: Tx,
  person_id: Text,
  days: Days,
) -> Outcome {
  learner = db.learner(user, person_id)
  before = copy db
  refusals = db.come_back(learner, days.checked(), tx.now).map(it => Refusal {
    session: sessions.label(db, it.group_id, it.lesson),
    reason: it.obstacle.reason(it.lesson),
  })

  changes = changes_between(before, db, learner)
  tell_of(edit db, edit tx, learner, "put you on", changes)
  Outcome { changes, refusals }
}

// This compares the rows, so it can't differ from what was done.
fn changes_between(before: State, after: State, learner: Learner) -> List<Change> {
  var changes = List<Change>()
  for lesson in Set.of(before.booked_lessons(learner) + after.booked_lessons(learner)) {
    (left, joined) = (session_of(before, learner, lesson), session_of(after, learner, lesson))
    if left != joined { changes.push(Change { lesson, left, joined }) }
  }

  changes.sorted_by(it => it.lesson)
}

fn session_of(db: State, learner: Learner, lesson: Int) -> SessionLabel? {
  place = try db.place(learner, lesson)
  sessions.label(db, place.group_id, lesson)
}

fn tell_of(edit db: State, edit tx: Tx, learner: Learner, deed: Str, changes: [Change]) {
  if changes.is_empty() { return }
  lessons = changes.map(it => it.phrase()).join("; ")
  notices.tell(edit db, edit tx, learner.id, "The teacher has {deed} the list for {lessons}.")
}

fn Change.phrase(self) -> Text {
  session = @joined else @left else panic("a change has a session")
  if @joined is not none and @left is some(makeup) {
    return "lesson {session.phrase()}, in place of lesson {makeup.phrase()}"
  }

  "lesson {session.phrase()}"
}
