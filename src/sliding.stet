// What happens when a group loses a *slot*, which is a session's date, times and room. Its lessons
// slide into the slots that remain.
import calls
import codec
import sha256 { Sha256 }
import server/backend { Staff, Tx }
import ../share/periods { Period }
import ../share/slots { Slot }
import ./groups { Member }
import ./notices
import ./sessions { SessionLabel }
import ./state { Loss, Move, State }
import ./weekly { Weekly }

// What a closure or a postponement would do. Working it out saves nothing.
pub data SlidePlan {
  moves: List<Move> = [],
  lost_slots: List<(Text, Slot)> = [],  // Each has its group's id.
}

// Every group loses its slots in this period, which is about to be closed.
pub fn for_closure(db: State, period: Period) -> SlidePlan {
  claim if succeeds {
    every key: (Text, Int) {
      if db.is_held_during(key, period) {
        any move in result.moves { move.key() == key }
      }
    }
  }

  closed = db.sessions_during(period)
  var plan = SlidePlan {}
  group_ids = Set.of(closed.map(key => key.0)).keys()
  for done, id in group_ids {
    invariant every key in closed {
      if group_ids[..done].has(key.0) {
        any move in plan.moves { move.key() == key }
      }
    }

    lost = closed.filter(key => key.0 == id).map(key => key.1)
    SlidePlan { moves, lost_slots } = for_group(db, id, lost, period)
    plan.moves.append(moves)
    plan.lost_slots.append(lost_slots)
  }

  plan
}

// The group loses this session's slot, so this lesson and its later ones slide.
pub fn for_postponement(db: State, group_id: Str, lesson: Int) -> SlidePlan {
  _ = db.session(group_id, lesson)
  for_group(db, group_id, [lesson], none)
}

// The group loses the slots of the lessons in `lost`. Its lessons take those that it keeps, in
// order, and then repeats of its last week's.
fn for_group(db: State, group_id: Str, lost: [Int], closing: Period?) -> SlidePlan {
  claim if succeeds {
    every lesson in lost {
      if db.sessions.has((group_id, lesson)) {
        any move in result.moves { move.key() == (group_id, lesson) }
      }
    }
  }

  first_lost = lost.min() else return SlidePlan {}
  lessons = db.lessons_of(group_id)
  moving = lessons.filter(lesson => lesson >= first_lost)
  var open = slots_of(db, group_id, moving.filter(lesson => not lost.has(lesson)))
  var repeats = Weekly.after(last_week(db, group_id, slots_of(db, group_id, lessons)))
  while open.size < moving.size { open.push(repeats.next(db, closing)) }

  var moves = List<Move>()
  for at, lesson in moving {
    invariant moves.size == at and every i in 0..at { moves[i].key() == (group_id, moving[i]) }

    moves.push(Move { group_id, lesson, to: sessions.session_of(open[at]) })
  }

  lost_slots = repeats.skipped + slots_of(db, group_id, lost)
  SlidePlan { moves, lost_slots: lost_slots.map(slot => (Text(group_id), slot)) }
}

fn slots_of(db: State, group_id: Str, lessons: [Int]) -> List<Slot> {
  lessons.map(lesson => sessions.slot_of(db.session(group_id, lesson)))
}

// The slots of the seven days that end the schedule, including those that the group has lost.
fn last_week(db: State, group_id: Str, schedule: [Slot]) -> List<Slot> {
  last = schedule.last() else panic("a group that loses a slot has one")
  (schedule + db.lost_slots_of(group_id))
    .filter(slot => 0 <= last.date.day_number() - slot.date.day_number() < 7)
    .sorted_by(slot => (slot.date, slot.start))
}

pub data CanceledMakeup { member: Member, lesson: Int }

// What the teacher sees first. They confirm it by its `digest`, since it may be too long to send
// back.
pub data Preview {
  started: List<SessionLabel>,  // those that would be held again, at their present times
  moved: List<SessionLabel>,
  canceled: List<CanceledMakeup>,
  digest: Text,
}

// This makes the moves on a copy, so that it can't differ from the real change.
pub fn preview(db: State, staff: Staff, moves: [Move], now: Moment) -> Preview {
  claim if succeeds { names_just_the_started(result.started, db, moves, now) }

  var trial = copy db

  // allow(lost-edit): It's a dry run.
  losses = trial.slide(staff, moves, now)
  outcome(started_among(db, moves, now), trial, moves, losses)
}

// It has each session that would move and has started, and no other.
spec fn names_just_the_started(
  named: [SessionLabel],
  before: State,
  moves: [Move],
  now: Moment,
) -> Bool {
  every key: (Text, Int) {
    named.any(it => (it.group.id, it.lesson) == key)
      == (moves.any(it => it.key() == key)
        and before.sessions.row(key) is some(was)
        and was.starts <= now)
  }
}

fn started_among(before: State, moves: [Move], now: Moment) -> List<SessionLabel> {
  claim if succeeds { names_just_the_started(result, before, moves, now) }

  var found = List<SessionLabel>()
  for done, move in moves {
    invariant names_just_the_started(found, before, moves[..done], now)

    if before.session(move.group_id, move.lesson).has_started(now) {
      found.push(sessions.label(before, move.group_id, move.lesson))
    }
  }

  found
}

fn outcome(started: [SessionLabel], after: State, moves: [Move], losses: [Loss]) -> Preview {
  claim if succeeds {
    every loss in losses {
      if loss.is_makeup {
        any it in result.canceled { it.member.id == loss.person_id and it.lesson == loss.lesson }
      }
    }
  }

  moved = moves.map(move => sessions.label(after, move.group_id, move.lesson))
  canceled = losses
    .filter(it => it.is_makeup)
    .sorted_by(it => (it.lesson, it.person_id))
    .map(it => CanceledMakeup { member: groups.member(after, it.person_id), lesson: it.lesson })

  var hash = Sha256()
  for session in started + moved {
    Slot { date, start, end, room } = session.slot
    hash.add("{session.group.id} {session.lesson} {date} {start} {end} {room.size} {room}\n")
  }

  for makeup in canceled { hash.add("{makeup.member.id} {makeup.lesson}\n") }

  Preview {
    started,
    moved,
    canceled: canceled.sorted_by(it => it.member.sort_key()),
    digest: codec.hex(hash.digest()),
  }
}

// Carries out the plan, unless it would do something other than the preview that has this `digest`.
// Each person whom it touches gets one message, which begins with `cause`.
pub fn confirm(
  edit db: State,
  edit tx: Tx,
  staff: Staff,
  plan: SlidePlan,
  digest: Str,
  cause: Str,
) {
  for (group_id, slot) in plan.lost_slots { db.lose_slot(group_id, slot) }
  started = started_among(db, plan.moves, tx.now)
  losses = db.slide(staff, plan.moves, tx.now)
  done = outcome(started, db, plan.moves, losses)
  if done.digest != digest {
    fail calls.invalid("Nothing was changed, since the preview was out of date. Check the new one.")
      .with_code("changed_elsewhere")
  }

  for id, news in news_by_person(db, staff, done.moved, losses) {
    notices.tell(edit db, edit tx, id, "{cause}{news.text()}")
  }
}

data News {
  group_first: SessionLabel? = none,  // their group's first session that moved
  own_first: SessionLabel? = none,    // the first that moved of those that they have a seat in
  losses: List<Loss> = [],
}

fn news_by_person(
  db: State,
  staff: Staff,
  moved: [SessionLabel],
  losses: [Loss],
) -> Map<Text, News> {
  var news = Map<Text, News>(), groups_seen = Set<Text>()
  for session in moved.sorted_by(it => it.lesson) {
    if groups_seen.add(session.group.id) {
      for id in db.members_of(session.group.id) {
        news.get_or_insert(id, News {}).group_first = session
      }
    }

    for seat in db.seats_in(staff, session.group.id, session.lesson) {
      edit theirs = news.get_or_insert(seat.occupant_id else continue, News {})
      if theirs.own_first is none { theirs.own_first = session }
    }
  }

  for loss in losses {
    news.get_or_insert(loss.person_id, News {}).losses.push(loss)
  }

  news
}

fn News.text(self) -> Text {
  var text = ""
  if @group_first is some(away) and not (@own_first is some(own) and own.lesson <= away.lesson) {
    text.add(" Lesson {away.lesson} with {away.group.name}, which you're away from, is now on ")
    text.add("{away.slot.when_and_where_text()}.")
  }

  if @own_first is some(own) {
    text.add(" Your lesson {own.lesson} with {own.group.name} is now on ")
    text.add("{own.slot.when_and_where_text()}.")
  }

  if not text.is_empty() { text.add(" Check the dates of your later lessons too.") }
  for loss in @losses.sorted_by(it => it.lesson) {
    text.add(
      if loss.is_makeup {
        " Your makeup of lesson {loss.lesson} is canceled."
      } else {
        " You're no longer on your former group's list for lesson {loss.lesson}."
      }
    )
  }

  text
}
