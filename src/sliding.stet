// What happens when a group loses a *slot*, which is a session's date, times and room. Its lessons
// slide into the slots that remain.
import ../share/periods { Period }
import ../share/slots { Slot }
import ./sessions
import ./state { Move, State }
import ./weekly { Weekly }

// What a closure or a postponement would do. Working it out saves nothing.
pub data SlidePlan {
  moves: List<Move> = [],
  lost_slots: List<(Text, Slot)> = [],  // Each has its group's id.
}

// Every group loses its slots in this period, which is about to be closed.
pub fn for_closure(db: State, period: Period) -> SlidePlan {
  claim if succeeds {
    every key: (Text, Int) {
      if db.is_held_during(key, period) {
        any move in result.moves { move.key() == key }
      }
    }
  }

  closed = db.sessions_during(period)
  var plan = SlidePlan {}
  group_ids = Set.of(closed.map(key => key.0)).keys()
  for done, id in group_ids {
    invariant every key in closed {
      if group_ids[..done].has(key.0) {
        any move in plan.moves { move.key() == key }
      }
    }

    lost = closed.filter(key => key.0 == id).map(key => key.1)
    SlidePlan { moves, lost_slots } = for_group(db, id, lost, period)
    plan.moves.append(moves)
    plan.lost_slots.append(lost_slots)
  }

  plan
}

// The group loses this session's slot, so this lesson and its later ones slide.
pub fn for_postponement(db: State, group_id: Str, lesson: Int) -> SlidePlan {
  _ = db.session(group_id, lesson)
  for_group(db, group_id, [lesson], none)
}

// The group loses the slots of the lessons in `lost`. Its lessons take those that it keeps, in
// order, and then repeats of its last week's.
fn for_group(db: State, group_id: Str, lost: [Int], closing: Period?) -> SlidePlan {
  claim if succeeds {
    every lesson in lost {
      if db.sessions.has((group_id, lesson)) {
        any move in result.moves { move.key() == (group_id, lesson) }
      }
    }
  }

  first_lost = lost.min() else return SlidePlan {}
  lessons = db.lessons_of(group_id)
  moving = lessons.filter(lesson => lesson >= first_lost)
  var open = slots_of(db, group_id, moving.filter(lesson => not lost.has(lesson)))
  var repeats = Weekly.after(last_week(db, group_id, slots_of(db, group_id, lessons)))
  while open.size < moving.size { open.push(repeats.next(db, closing)) }

  var moves = List<Move>()
  for at, lesson in moving {
    invariant moves.size == at and every i in 0..at { moves[i].key() == (group_id, moving[i]) }

    moves.push(Move { group_id, lesson, to: sessions.session_of(open[at]) })
  }

  lost_slots = repeats.skipped + slots_of(db, group_id, lost)
  SlidePlan { moves, lost_slots: lost_slots.map(slot => (Text(group_id), slot)) }
}

fn slots_of(db: State, group_id: Str, lessons: [Int]) -> List<Slot> {
  lessons.map(lesson => sessions.slot_of(db.session(group_id, lesson)))
}

// The slots of the seven days that end the schedule, including those that the group has lost.
fn last_week(db: State, group_id: Str, schedule: [Slot]) -> List<Slot> {
  last = schedule.last() else panic("a group that loses a slot has one")
  (schedule + db.lost_slots_of(group_id))
    .filter(slot => 0 <= last.date.day_number() - slot.date.day_number() < 7)
    .sorted_by(slot => (slot.date, slot.start))
}
