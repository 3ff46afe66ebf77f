// Random histories of a small program, compared after each step with a plain reading of the brief.
// Unlike those in histories.tests, these need no server, so a step can come at the very instant
// that a session starts, and a history that fails is shrunk.

type Three = Int where 0 <= it <= 2
type Who = Int where 0 <= it <= 5
type Day = Int where 1 <= it <= 12
type HalfHours = Int where 1 <= it <= 3

type Deed = give_up | take_back | book | join | schedule | cancel | wait

// A session starts `delay` half hours after noon.
data Step {
  deed: Deed,
  who: Who,
  group: Three,
  lesson: Three,
  day: Day,
  delay: Three,
  length: HalfHours,
}

fn noon(day: Int) -> Moment { Moment.epoch() + 24h * day }

fn hour_on(day: Int) -> Session {
  Session { starts: noon(day), ends: noon(day) + 1h, room: "" }
}

// Three groups of two, whose lessons interleave. One of each has given up all their seats.
fn small_program() -> State {
  var db = State {}
  for group in 0..3 {
    db.groups.put("{group}", Group { name: "Group", hue: 1 })
    for who in [group, group + 3] { db.set_group("{who}", "{group}", noon(0)) }
    for lesson in 0..3 {
      db.add_session("{group}", lesson, hour_on(1 + 2 * group + 3 * lesson), noon(0))
      db.bookings.remove(("{group}", lesson))
    }
  }

  db
}

fn take_step(edit db: State, step: Step, now: Moment) {
  (id, group_id, lesson) = (Text("{step.who}"), Text("{step.group}"), step.lesson)
  learner = Learner { id, caller_id: id }
  starts = noon(step.day) + 30m * step.delay
  session = Session { starts, ends: starts + 30m * step.length, room: "" }
  match step.deed {
    :give_up => db.give_up(learner, group_id, lesson, now)
    :take_back => db.take_back(learner, group_id, lesson, now)
    :book => db.book_makeup(learner, group_id, lesson, now)
    :join => db.set_group(id, group_id, now)
    :schedule if starts <= now => {}
    :schedule if db.sessions.has((group_id, lesson)) =>
      db.move_session(group_id, lesson, session, now)
    :schedule => db.add_session(group_id, lesson, session, now)
    :cancel => db.cancel_session(group_id, lesson)
    :wait => {}
  }
}

// Whether the brief lets this person make up this lesson with this group.
fn may_make_up(db: State, id: Str, group_id: Str, lesson: Int, now: Moment) -> Bool {
  regular_id = db.regular_groups.get(id) else return false
  if not db.sessions.has((regular_id, lesson)) { return false }
  is_displaced = db.bookings.all().to_list().any(((key, it)) => {
    key.0 != id and key.1 == lesson and it == Booking { group_id, holder_id: id }
  })

  if regular_id == group_id and not is_displaced { return false }

  var timetable = List<Session>()
  for number in 0..3 {
    booked = db.bookings.get((id, number)).map(it => db.session(it.group_id, number))
    if number == lesson {
      wanted = db.session(group_id, lesson)
      if wanted.starts <= now or (booked else wanted).starts <= now { return false }
      timetable.push(wanted)
    } else if booked is some(session) {
      timetable.push(session)
    }
  }

  chairs = db.seats.count_under((group_id, lesson))
  people =
    db.bookings.all().to_list().count(((key, it)) => key.1 == lesson and it.group_id == group_id)
  times = timetable.flat_map(it => [it.starts, it.ends])
  people < chairs and times == times.sorted()
}

test "no history breaks a rule, and just the right makeups are offered" (steps: List<Step>) {
  var db = small_program(), now = noon(0)
  for step in steps {
    if step.deed is :wait { now += 24h }
    before = copy db
    take_step(edit db, step, now) catch _ { db = copy before }
    var tx = if step.deed is :give_up | :take_back | :book {
      saved_state.fake_tx("{step.who}", now)
    } else {
      saved_state.fake_tx("teacher", now, Role.teacher.rank())
    }

    saved_state.run_rules(before, db, edit tx)
    expect tx.broken_rule is none

    seats = db.bookings.all().to_list().map(((key, it)) => (it.group_id, key.1, it.holder_id))
    expect Set.of(seats).size == seats.size

    learner = Learner { id: "{step.who}", caller_id: "{step.who}" }
    for (group_id, lesson) in db.sessions.all().keys() {
      expect (db.makeup_obstacle(learner, group_id, lesson, now) is none)
        == may_make_up(db, learner.id, group_id, lesson, now)
    }
  }
}
