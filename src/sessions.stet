// The teacher's schedule, which says when each group has each lesson.
import calls { Seen }
import time
import server/backend { Now, Staff }
import ../share/slots { Slot }
import ./groups { GroupLabel }
import ./quebec_time
import ./state { Session, State }

pub type Lesson = Int where 1 <= it <= 999, "Enter a lesson number from 1 to 999."

// Monday is 1.
pub type Weekday = Int where 1 <= it <= 7

// A session as every screen names it.
pub data SessionLabel { group: GroupLabel, lesson: Int, slot: Slot }

pub fn label(db: State, group_id: Str, lesson: Int) -> SessionLabel {
  slot = slot_of(db.session(group_id, lesson))
  SessionLabel { group: groups.label(db, group_id), lesson, slot }
}

// Returns the session that someone was shown, unless it has changed since.
pub fn as_seen(db: State, seen: Seen<SessionLabel>) -> SessionLabel {
  current = label(db, seen.value.group.id, seen.value.lesson)
  seen.check_unchanged(current)
  current
}

fn slot_of(session: Session) -> Slot {
  (start, end) = (quebec_time.local(session.starts), quebec_time.local(session.ends))
  Slot { date: start.date, start: start.time, end: end.time, room: session.room }
}

fn session_at(slot: Slot, now: Moment) -> Session {
  (some(starts), some(ends)) = (
    quebec_time.instant(slot.date, slot.start),
    quebec_time.instant(slot.date, slot.end),
  ) else fail calls.invalid("The clocks skip that time on {slots.day_text(slot.date)}.")
  if ends <= starts { fail calls.invalid("A session has to end after it starts.") }
  if starts <= now { fail calls.invalid("That time has already passed.") }
  Session { starts, ends, room: slot.room }
}

export query of_group(_: Staff, db: State, group_id: Text) -> List<SessionLabel> {
  db.sessions.all().under(group_id).keys().map(key => label(db, group_id, key.1))
}

// Adds a run of lessons, or none of them if one doesn't fit. The first is at `slot`, and the rest
// follow on that day of each week, and on the days in `also_on`.
export mutation add(
  _: Staff,
  now: Now,
  edit db: State,
  group_id: Text,
  first_lesson: Lesson,
  last_lesson: Lesson?,
  slot: Slot,
  also_on: List<Weekday>,
) {
  last = last_lesson else first_lesson
  if last < first_lesson {
    fail calls.invalid("The last lesson can't be before the first.", field: "last_lesson")
  }

  var date = slot.date
  for lesson in first_lesson..=last {
    db.add_session(group_id, lesson, session_at(Slot { ..slot, date }, now), now)
    date = next_meeting_day(date, slot.date.weekday(), also_on)
  }
}

fn next_meeting_day(after: time.Date, weekday: Weekday, also_on: [Weekday]) -> time.Date {
  var date = after
  loop {
    date = date.plus_days(1) else fail calls.invalid("That date is too far off.")
    if date.weekday() == weekday or also_on.has(date.weekday()) { return date }
  }
}
