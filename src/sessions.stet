// The teacher's schedule, which says when each group has each lesson.
import calls { Edit, Seen }
import server/backend { Now, Staff, Tx }
import ../share/presses { PressId }
import ../share/slots { Slot }
import ./groups { GroupLabel }
import ./notices
import ./previews { Preview }
import ./quebec_time
import ./sliding
import ./state { Session, State }
import ./weekly { Weekly }

pub type Lesson = Int where 1 <= it <= 999, "Enter a lesson number from 1 to 999."

// Monday is 1.
pub type Weekday = Int where 1 <= it <= 7

// A session as every screen names it.
pub data SessionLabel { group: GroupLabel, lesson: Int, slot: Slot }

pub fn label(db: State, group_id: Str, lesson: Int) -> SessionLabel {
  slot = slot_of(db.session(group_id, lesson))
  SessionLabel { group: groups.label(db, group_id), lesson, slot }
}

// As in "3 with Oak on Mon, Mar 15", to follow the word "lesson".
pub fn SessionLabel.phrase(self) -> Text {
  "{@lesson} with {@group.name} on {slots.day_text(@slot.date)}"
}

// Returns the session that someone was shown, unless it has changed since.
pub fn as_seen(db: State, seen: Seen<SessionLabel>) -> SessionLabel {
  current = label(db, seen.value.group.id, seen.value.lesson)
  seen.check_unchanged(current)
  current
}

pub fn slot_of(session: Session) -> Slot {
  (start, end) = (quebec_time.local(session.starts), quebec_time.local(session.ends))
  Slot { date: start.date, start: start.time, end: end.time, room: session.room }
}

pub fn session_of(slot: Slot) -> Session {
  (some(starts), some(ends)) = (
    quebec_time.instant(slot.date, slot.start),
    quebec_time.instant(slot.date, slot.end),
  ) else fail calls.invalid("The clocks skip that time on {slots.day_text(slot.date)}.")
  if ends <= starts { fail calls.invalid("A session has to end after it starts.") }
  Session { starts, ends, room: slot.room }
}

fn session_at(slot: Slot, now: Moment) -> Session {
  session = session_of(slot)
  if session.has_started(now) { fail calls.invalid("That time has already passed.") }
  session
}

export query of_group(_: Staff, db: State, group_id: Text) -> List<SessionLabel> {
  db.lessons_of(group_id).map(lesson => label(db, group_id, lesson))
}

export query present_year(_: Staff, now: Now) -> Int { quebec_time.local(now).date.year }

// Adds a run of lessons, or none of them if one doesn't fit. The first is at `slot`, and the rest
// follow on that day of each week, and on the days in `also_on`, unless those are closed.
export mutation add(
  staff: Staff,
  edit db: State,
  edit tx: Tx,
  group_id: Text,
  first_lesson: Lesson,
  last_lesson: Lesson?,
  slot: Slot,
  also_on: List<Weekday>,
  _press: PressId = none,
) {
  last = last_lesson else first_lesson
  if last < first_lesson {
    fail calls.invalid("The last lesson can't be before the first.", field: "last_lesson")
  }

  var next = copy slot, run = Weekly.of_run(slot, also_on)
  for lesson in first_lesson..=last {
    invariant db.only_adds_bookings(old db)
    invariant db.only_gives_seats_to_members(old db, tx.now)
    invariant db.leaves_no_needed_seat_free(old db, tx.now)

    spec had = db.sessions
    db.add_session(group_id, lesson, session_at(next, tx.now), tx.now)

    // The sessions of the seats that were given so far are still there.
    prove every key: (Text, Int) { had.row(key) is none or db.sessions.row(key) == had.row(key) }
    if lesson < last { next = run.next(db) }
  }

  for skipped in run.skipped { db.lose_slot(group_id, skipped) }

  added = if last == first_lesson { "lesson {last}" } else { "lessons {first_lesson} to {last}" }
  news = "Your group now has {added}, starting {slots.day_text(slot.date)}."
  notices.tell_group(edit db, edit tx, staff, group_id, [], news)
}

export mutation change(
  staff: Staff,
  edit db: State,
  edit tx: Tx,
  group_id: Text,
  lesson: Int,
  slot: Edit<Slot>,
  _press: PressId = none,
) -> Slot {
  current = label(db, group_id, lesson)
  moved = session_at(slot.over(current.slot), tx.now)
  db.move_session(group_id, lesson, moved, tx.now)

  saved = slot_of(moved)
  if saved != current.slot {
    news = "Lesson {lesson} with {current.group.name} is now on {saved.when_and_where_text()}."
    notices.tell_group(edit db, edit tx, staff, group_id, [lesson], news)
  }

  saved
}

export query preview_postponing(
  staff: Staff,
  now: Now,
  db: State,
  group_id: Text,
  lesson: Int,
) -> Preview {
  plan = sliding.for_postponement(db, group_id, lesson)
  previews.preview(db, staff, plan.moves, now)
}

export mutation postpone(
  staff: Staff,
  edit db: State,
  edit tx: Tx,
  seen: Seen<SessionLabel>,
  digest: Text,
  _press: PressId = none,
) {
  session = as_seen(db, seen)
  plan = sliding.for_postponement(db, session.group.id, session.lesson)
  previews.confirm(edit db, edit tx, staff, plan, digest, "Lesson {session.phrase()} is postponed.")
}

// A session that has started can be canceled too, since it may not have taken place.
export mutation cancel(
  staff: Staff,
  edit db: State,
  edit tx: Tx,
  seen: Seen<SessionLabel>,
  _press: PressId = none,
) {
  session = as_seen(db, seen)
  news = "Lesson {session.phrase()} is canceled."
  notices.tell_group(edit db, edit tx, staff, session.group.id, [session.lesson], news)
  db.cancel_session(session.group.id, session.lesson)
}

// Cancels this session and the group's later ones, as when they were entered on the wrong day.
export mutation cancel_from(
  staff: Staff,
  edit db: State,
  edit tx: Tx,
  seen: Seen<SessionLabel>,
  _press: PressId = none,
) {
  SessionLabel { group, lesson: first, .. } = as_seen(db, seen)
  if db.session(group.id, first).has_started(tx.now) {
    fail calls.invalid("Sessions that have started can only be canceled one at a time.")
  }

  lessons = db.lessons_of(group.id).filter(lesson => lesson >= first)
  news = "{group.name}'s sessions from lesson {first} on are canceled."
  notices.tell_group(edit db, edit tx, staff, group.id, lessons, news)
  for lesson in lessons {
    invariant db.only_cancels_sessions(old db)

    db.cancel_session(group.id, lesson)
  }
}
