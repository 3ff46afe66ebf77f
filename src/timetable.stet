// One employee's lessons, with the sessions in which each could be made up.
import server/backend { Now, User }
import ./account
import ./closures { ClosureLabel }
import ./groups { GroupLabel }
import ./quebec_time
import ./sessions { SessionLabel }
import ./state { Learner, OpenLesson, State }

// A lesson is `missed` once their own group has had it, and no other session would keep it in
// order.
pub type Status = regular | makeup | needs_makeup | missed

// `shuts_out` has the other lessons that no session would fit once they had taken it.
pub data Choice { session: SessionLabel, free_chairs: Int, shuts_out: List<Int> }

// A seat of their own that the learner isn't using, in a session that's still to come. `refusal`
// says why they can't take it back.
pub data ReleasedSeat { session: SessionLabel, refusal: Text? }

pub data Plan {
  key lesson: Int,
  status: Status,
  session: SessionLabel,  // the one that they attend, or else their own group's
  is_borrowed: Bool,  // They have someone else's seat.
  is_settled: Bool,  // It's too late to change anything.
  is_past: Bool,  // A session that's under way isn't, since a latecomer still needs its room.
  released: ReleasedSeat?,
  choices: List<Choice>,
  full_count: Int,  // how many more sessions would be choices if they had a free chair
}

pub data Timetable {
  person_id: Text,
  name: Text,
  group: GroupLabel?,
  plans: List<Plan>,
  closures: List<ClosureLabel>,  // the present and coming ones, if they have a group
}

export query mine(user: User, now: Now, db: State) -> Timetable {
  timetable(db, db.learner(user, user.id), now)
}

export query of(user: User, now: Now, db: State, person_id: Text) -> Timetable {
  timetable(db, db.learner(user, person_id), now)
}

spec fn may_book(db: State, person_id: Str, lesson: Int, choice: Choice, now: Moment) -> Bool {
  choice.session.lesson == lesson
    and db.may_make_up(person_id, choice.session.group.id, lesson, now)
}

spec fn may_book_all(db: State, person_id: Str, shown: Plan, now: Moment) -> Bool {
  every choice in shown.choices { may_book(db, person_id, shown.lesson, choice, now) }
}

fn timetable(db: State, learner: Learner, now: Moment) -> Timetable {
  claim if succeeds and db.is_valid() {
    every shown in result.plans { may_book_all(db, learner.id, shown, now) }
  }

  open = db.open_lessons(learner, now)
  booked = plans_for(db, learner, open, db.booked_lessons(learner), now)
  Timetable {
    person_id: learner.id,
    name: account.name_of(db, learner.id),
    group: groups.of_person(db, learner.id),
    plans: (booked + unbooked_plans(db, learner, open, now)).sorted_by(it => it.lesson),
    closures: if db.regular_groups.has(learner.id) {
      closures.from_day(db, quebec_time.local(now).date)
    } else {
      []
    },
  }
}

// The lessons of the learner's group that they have no seat in. Their choices warn of the lessons
// in `open`.
pub fn unbooked_plans(db: State, learner: Learner, open: [OpenLesson], now: Moment) -> List<Plan> {
  group_id = db.regular_groups.get(learner.id) else return []
  lessons = db.lessons_of(group_id).filter(lesson => db.place(learner, lesson) is none)
  plans_for(db, learner, open, lessons, now)
}

fn plans_for(
  db: State,
  learner: Learner,
  open: [OpenLesson],
  lessons: [Int],
  now: Moment,
) -> List<Plan> {
  claim if succeeds and db.is_valid() {
    every shown in result { may_book_all(db, learner.id, shown, now) }
  }

  var plans = List<Plan>()
  for lesson in lessons {
    if plan(db, learner, open, lesson, now) is some(found) { plans.push(found) }
  }

  plans
}

fn plan(db: State, learner: Learner, open: [OpenLesson], lesson: Int, now: Moment) -> Plan? {
  claim if succeeds and db.is_valid() and result is some(found) {
    may_book_all(db, learner.id, found, now)
  }

  place = db.place(learner, lesson)
  group_id = place?.group_id else try db.regular_groups.get(learner.id)
  session = db.session(group_id, lesson)
  has_started = session.has_started(now)
  fitting = fitting_sessions(db, learner, open, lesson, now)
    .filter(it => it.session.group.id != place?.group_id)
  status = status_of(place?.is_makeup, is_still_possible: not has_started or not fitting.is_empty())

  // They didn't miss what their group did before they joined it.
  if status is :missed and not db.holds_seat(learner, group_id, lesson) { return none }

  is_settled = has_started and status is not :needs_makeup
  Plan {
    lesson,
    status,
    session: sessions.label(db, group_id, lesson),
    is_borrowed: place?.is_borrowed == true,
    is_settled,
    is_past: is_settled and session.ends <= now,
    released: released_seat(db, learner, lesson, now),
    choices: fitting.filter(choice => choice.free_chairs > 0),
    full_count: fitting.count(choice => choice.free_chairs == 0),
  }
}

table status_of(is_makeup: Bool?, is_still_possible: Bool) -> Status {
  some(false) | _     => :regular
  some(true)  | _     => :makeup
  none        | true  => :needs_makeup
  none        | false => :missed
}

// The sessions that keep the learner's lessons in order, soonest first. Their own group's is one
// only if a colleague has their seat.
fn fitting_sessions(
  db: State,
  learner: Learner,
  open: [OpenLesson],
  lesson: Int,
  now: Moment,
) -> List<Choice> {
  claim if succeeds and db.is_valid() {
    every choice in result {
      (choice.free_chairs > 0) == may_book(db, learner.id, lesson, choice, now)
    }
  }

  var found = List<Choice>()
  for group_id in db.groups.all().keys() {
    invariant if db.is_valid() {
      every choice in found {
        (choice.free_chairs > 0) == may_book(db, learner.id, lesson, choice, now)
      }
    }

    if not db.sessions.has((group_id, lesson)) { continue }
    if db.makeup_obstacle(learner, group_id, lesson, now) is none | some(:no_chair) {
      found.push(Choice {
        session: sessions.label(db, group_id, lesson),
        free_chairs: db.free_chair_count(learner, group_id, lesson),
        shuts_out: state.shut_out_by(open, lesson, db.session(group_id, lesson)),
      })
    }
  }

  found.sorted_by(choice => (choice.session.slot.date, choice.session.slot.start))
}

fn released_seat(db: State, learner: Learner, lesson: Int, now: Moment) -> ReleasedSeat? {
  group_id = try db.regular_groups.get(learner.id)
  session = try db.sessions.get((group_id, lesson))
  if session.has_started(now) or db.place(learner, lesson)?.group_id == group_id { return none }
  ReleasedSeat {
    session: sessions.label(db, group_id, lesson),
    refusal: db.take_back_obstacle(learner, group_id, lesson, now).map(it => it.reason(lesson)),
  }
}
