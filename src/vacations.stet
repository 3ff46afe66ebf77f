// What an employee does with all their seats on some days, or a teacher does for them.
import time
import server/backend { Tx, User }
import ../share/periods { Period }
import ../share/presses { PressId }
import ./notices { ListDeed }
import ./sessions { SessionLabel }
import ./state { Learner, State }

// A period as it's entered.
pub data Days { first_day: time.Date, last_day: time.Date? }

// The list that someone has come off for a lesson, and the one that they've been put on.
pub data Change { key lesson: Int, left: SessionLabel?, joined: SessionLabel? }

// A session of their group's that they couldn't be put back in.
pub data Refusal { session: SessionLabel, reason: Text }

pub data Outcome { changes: List<Change>, refusals: List<Refusal> = [] }

export mutation go_away(
  user: User,
  edit db: State,
  edit tx: Tx,
  person_id: Text,
  days: Days,
  _press: PressId = none,
) -> Outcome {
  // They're on the list of no session on those days that has yet to start.
  claim if succeeds {
    period = Period { first_day: days.first_day, last_day: days.last_day else days.first_day }
    every lesson: Int {
      not db.is_expected_during((person_id, lesson), period, tx.now)
    }
  }

  claim if succeeds {
    names_just_what_changed(result.changes, old db, db, person_id)
  }

  learner = db.learner(user, person_id)
  before = copy db
  db.go_away(learner, Period.checked(days.first_day, days.last_day), tx.now)
  changes = changes_between(before, db, learner)
  tell_of(edit db, edit tx, learner, :taken_off, changes)
  Outcome { changes }
}

export mutation come_back(
  user: User,
  edit db: State,
  edit tx: Tx,
  person_id: Text,
  days: Days,
  _press: PressId = none,
) -> Outcome {
  claim if succeeds {
    names_just_what_changed(result.changes, old db, db, person_id)
  }

  learner = db.learner(user, person_id)
  before = copy db
  refusals = db.come_back(learner, Period.checked(days.first_day, days.last_day), tx.now)
    .map(it => Refusal {
      session: sessions.label(db, it.group_id, it.lesson),
      reason: it.obstacle.reason(it.lesson),
    })

  changes = changes_between(before, db, learner)
  tell_of(edit db, edit tx, learner, :put_on, changes)
  Outcome { changes, refusals }
}

// It has each lesson for which the person's booking has changed and no other, with the group
// whose list they were on, and the one that they're on now.
spec fn names_just_what_changed(
  changes: [Change],
  before: State,
  after: State,
  person_id: Str,
) -> Bool {
  every lesson: Int {
    changes.any(it => it.lesson == lesson) == after.has_rebooked(before, person_id, lesson)
  } and every it in changes { is_right(it, before, after, person_id) }
}

spec fn is_right(change: Change, before: State, after: State, person_id: Str) -> Bool {
  change.left?.group.id == before.booked_group(person_id, change.lesson)
    and change.joined?.group.id == after.booked_group(person_id, change.lesson)
}

// This compares the rows, so it can't differ from what was done.
fn changes_between(before: State, after: State, learner: Learner) -> List<Change> {
  claim if succeeds {
    every lesson: Int {
      result.any(it => it.lesson == lesson)
        == (before.booked_group(learner.id, lesson) != after.booked_group(learner.id, lesson))
    }
  }

  claim if succeeds {
    every it in result { is_right(it, before, after, learner.id) }
  }

  lessons = Set.of(before.booked_lessons(learner) + after.booked_lessons(learner)).keys().sorted()
  var changes = List<Change>()
  for done, lesson in lessons {
    invariant every other: Int {
      changes.any(it => it.lesson == other)
        == (lessons[..done].has(other)
          and before.booked_group(learner.id, other) != after.booked_group(learner.id, other))
    }

    (left, joined) = (session_of(before, learner, lesson), session_of(after, learner, lesson))
    if left?.group.id != joined?.group.id { changes.push(Change { lesson, left, joined }) }
  }

  changes
}

fn session_of(db: State, learner: Learner, lesson: Int) -> SessionLabel? {
  place = try db.place(learner, lesson)
  sessions.label(db, place.group_id, lesson)
}

fn tell_of(edit db: State, edit tx: Tx, learner: Learner, deed: ListDeed, changes: [Change]) {
  if changes.is_empty() { return }
  lessons = changes.map(it => it.phrase()).join("; ")
  notices.tell_of_list(edit db, edit tx, learner.id, deed, lessons)
}

fn Change.phrase(self) -> Text {
  session = @joined else @left else panic("a change has a session")
  if @joined is not none and @left is some(makeup) {
    return "lesson {session.phrase()}, in place of lesson {makeup.phrase()}"
  }

  "lesson {session.phrase()}"
}
