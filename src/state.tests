// These tests break each rule in `State.rules` on purpose. The mutations never do, so nothing else
// would notice if a rule were weakened or removed. The same works for a rule that you add.

const teacher = Role.teacher.rank()

fn day(number: Int) -> Moment { Moment.epoch() + 24h * number }

fn session_on(number: Int) -> Session {
  Session { starts: day(number), ends: day(number) + 1h, room: "" }
}

// Ann is in Oak, Bo in Elm and Cy in Fir. Lessons 1 and 2 are on these days:
// Oak 1 and 8, Elm 3 and 10, and Fir 9 and 16. Bo and Cy have given up their seats in lesson 1.
pub fn sample_state() -> State {
  var db = State {}
  for (person_id, group_id, first_day) in [("ann", "oak", 1), ("bo", "elm", 3), ("cy", "fir", 9)] {
    db.groups.put(group_id, Group { name: group_id, hue: 1 })
    db.set_group(person_id, group_id, day(0))
    db.add_session(group_id, 1, session_on(first_day), day(0))
    db.add_session(group_id, 2, session_on(first_day + 7), day(0))
  }

  for person_id in ["bo", "cy"] { db.bookings.remove((person_id, 1)) }
  db.notices.put(("ann", "1"), Private("ann", Text("Welcome.")))
  db
}

// Returns the name of the rule that stops `user_id` from making this edit, if any does.
fn broken_rule(user_id: Str, role: Int = 0, today: Int = 0, make_edit: fn(edit State)) -> Text? {
  broken_rule_in(sample_state(), user_id, role, today, make_edit)
}

fn broken_rule_in(
  before: State,
  user_id: Str,
  role: Int = 0,
  today: Int = 0,
  make_edit: fn(edit State),
) -> Text? {
  var after = copy before, tx = saved_state.fake_tx(user_id, day(today), role)
  make_edit(edit after)
  saved_state.run_rules(before, after, edit tx)
  tx.broken_rule.map(rule => "{rule.text()}")
}

// Books a seat in lesson 1, with none of the mutations' checks.
fn force(edit db: State, person_id: Str, group_id: Str, holder_id: Str) {
  db.bookings.put((person_id, 1), Booking { group_id, holder_id })
}

fn add_chair(edit db: State, group_id: Str, lesson: Int, holder_id: Str) {
  db.seats.put((group_id, lesson, holder_id), Seat { freed_at: day(0) })
}

// Ann is making up lesson 1 in Bo's seat.
fn state_with_makeup() -> State {
  var db = sample_state()
  force(edit db, "ann", "elm", "bo")
  db
}

test "only a teacher can set someone else's name" {
  expect broken_rule("ann", db => db.names.put("ann", "Ann")) is none
  expect broken_rule("bo", db => db.names.put("ann", "Ann")) is not none
  expect broken_rule("bo", teacher, db => db.names.put("ann", "Ann")) is none
}

test "only a teacher changes the program" {
  role = each(0, teacher)
  rule: Text? = if role == teacher { none } else { "only a teacher changes the program" }
  expect broken_rule("ann", role, db => db.groups.put("ash", Group { name: "Ash", hue: 1 })) == rule
  expect broken_rule("ann", role, db => db.sessions.put(("oak", 1), session_on(2))) == rule
  expect broken_rule("ann", role, db => db.regular_groups.put("ann", "elm")) == rule
  expect broken_rule("ann", role, db => db.closures.put("1", closure_of(4))) == rule
  expect broken_rule("ann", role, db => db.lose_slot("oak", slot_of(session_on(4)))) == rule

  var joined = sample_state()
  joined.regular_groups.put("di", "elm")
  expect broken_rule_in(joined, "di", role, db => {
    add_chair(edit db, "elm", 1, "di")
    force(edit db, "di", "elm", "di")
  }) == rule
}

// A session that starts as a day does in UTC is on the evening before in Quebec.
fn closure_of(number: Int) -> Closure {
  date = time.date(day(number - 1))
  Closure { first_day: date, last_day: date, reason: "Holiday" }
}

test "no session is on a closed day" {
  rule = "no session is on a closed day"
  expect broken_rule("eve", teacher, db => db.closures.put("1", closure_of(3))) == rule

  var closed = sample_state()
  closed.closures.put("1", closure_of(4))
  expect broken_rule_in(closed, "eve", teacher, db => db.sessions.put(("elm", 1), session_on(4)))
    == rule
  expect broken_rule_in(closed, "eve", teacher, db => db.sessions.put(("elm", 1), session_on(5)))
    is none
}

test "a group's lessons are in order" {
  expect broken_rule("eve", teacher, db => db.sessions.put(("elm", 1), session_on(each(10, 11))))
    == "a group's lessons are in order"
  expect broken_rule("eve", teacher, db => db.sessions.put(("elm", 2), session_on(each(2, 3))))
    == "a group's lessons are in order"
}

test "everyone's lessons are in order" {
  rule = "everyone's lessons are in order"
  expect broken_rule("ann", db => force(edit db, "ann", "elm", "bo")) is none
  expect broken_rule("ann", db => force(edit db, "ann", "fir", "cy")) == rule
  expect broken_rule("eve", teacher, db => db.sessions.remove(("oak", 1))) == rule
}

test "everyone who is booked has a seat" {
  expect broken_rule("ann", db => force(edit db, "ann", "elm", "ann")) is not none
  expect broken_rule("ann", db => db.seats.remove(("oak", 1, "ann"))) is not none
  expect broken_rule("eve", teacher, db => {
    db.regular_groups.remove("ann")
    db.seats.remove(("oak", 1, "ann"))
  }) == "everyone who is booked has a seat"
}

test "the store refuses a second booking of one seat" {
  (bookings, anns_seat) = (sample_state().bookings, Booking { group_id: "oak", holder_id: "ann" })
  expect bookings.has_conflict(("bo", 1), anns_seat)
  expect not bookings.has_conflict(("ann", 1), anns_seat)
}

test "only a teacher changes where someone else sits" {
  expect broken_rule("bo", db => db.bookings.remove(("ann", 1)))
    == "only a teacher changes where someone else sits"
  expect broken_rule("bo", teacher, db => db.bookings.remove(("ann", 1))) is none
}

test "nobody gets a seat that someone has, even from a teacher" {
  expect broken_rule("bo", teacher, db => {
    db.bookings.remove(("ann", 1))
    force(edit db, "bo", "oak", "ann")
  }) == "nobody gets a seat that someone has"
}

test "a seat's holder can't move a colleague out of it, even as a teacher" {
  (lent, user_id) = (state_with_makeup(), each("bo", "eve"))
  rule: Text? = if user_id == "bo" {
    "a seat's holder can't move a colleague out of it"
  } else {
    none
  }

  expect broken_rule_in(lent, user_id, teacher, db => db.bookings.remove(("ann", 1))) == rule
  expect broken_rule_in(lent, user_id, teacher, db => force(edit db, "ann", "oak", "ann")) == rule
  expect broken_rule_in(lent, user_id, teacher, db => db.cancel_session("elm", 1)) is none
  expect broken_rule_in(lent, user_id, teacher, db => db.set_group("ann", none, day(0))) is none
}

test "moving sessions ends a makeup in the teacher's own seat only if it's then out of order" {
  (new_day, rule) = each((7, some("a seat's holder can't move a colleague out of it")), (8, none))
  expect broken_rule_in(state_with_makeup(), "bo", teacher, db => {
    db.sessions.put(("elm", 1), session_on(new_day))
    db.bookings.remove(("ann", 1))
  }) == rule
}

test "only a teacher corrects a session that has started" {
  rule = "only a teacher corrects a session that has started"
  expect broken_rule("ann", today: 1, db => db.bookings.remove(("ann", 1))) == rule
  expect broken_rule("bo", today: 3, db => force(edit db, "bo", "elm", "bo")) == rule
  expect broken_rule("eve", teacher, today: 3, db => force(edit db, "bo", "elm", "bo")) is none
}

const borrowing_rule =
  "a borrowed seat was already there, and in one's own group replaces a taken one"

test "a makeup uses a seat that another group already had" {
  expect broken_rule("eve", teacher, db => {
    if each(true, false) {
      db.seats.put(("elm", 1, "nobody"), Seat { freed_at: day(0) })
      force(edit db, "ann", "elm", "nobody")
    } else {
      db.regular_groups.put("ann", "elm")
      force(edit db, "ann", "elm", "bo")
    }
  }) == borrowing_rule
}

test "a seat is borrowed in one's own group only while a colleague has one's own" {
  var db = sample_state()
  db.set_group("bea", "elm", day(0))
  db.bookings.remove(("bea", 1))
  expect broken_rule_in(db, "bo", after => force(edit after, "bo", "elm", "bea")) == borrowing_rule
  force(edit db, "ann", "elm", "bo")
  expect broken_rule_in(db, "bo", after => force(edit after, "bo", "elm", "bea")) is none
}

test "someone with no group has no makeup" {
  var db = sample_state()
  db.set_group("ann", none, day(0))
  expect broken_rule_in(db, "ann", after => force(edit after, "ann", "elm", "bo")) == borrowing_rule
}

test "a person's own seat is in their own group, or was when its session started" {
  rule = "a person's own seat is in their own group"
  expect broken_rule("eve", teacher, today: each(0, 3), db => {
    add_chair(edit db, "elm", 1, "ann")
    force(edit db, "ann", "elm", "ann")
  }) == rule

  var left = sample_state()
  left.set_group("bo", none, day(3))
  expect broken_rule_in(left, "eve", teacher, today: 2, db => force(edit db, "bo", "elm", "bo"))
    == rule
  expect broken_rule_in(left, "eve", teacher, today: 3, db => force(edit db, "bo", "elm", "bo"))
    is none
}

test "a session gains a chair only for a member, before it starts" {
  rule = "a session gains a chair only for a member, before it starts"
  var joined = sample_state()
  joined.regular_groups.put("di", "elm")
  expect broken_rule_in(joined, "eve", teacher, db => {
    add_chair(edit db, "elm", 1, "di")
    force(edit db, "di", "elm", "di")
  }) is none

  expect broken_rule_in(
    joined,
    "eve",
    teacher,
    db => add_chair(edit db, "elm", 1, each("ann", "nobody")),
  ) == rule
  expect broken_rule_in(joined, "eve", teacher, db => add_chair(edit db, "elm", 3, "di")) == rule
  expect broken_rule_in(joined, "eve", teacher, today: 3, db => add_chair(edit db, "elm", 1, "di"))
    == rule
}

test "a new seat is free only if its holder has that lesson elsewhere, or has started a later one" {
  rule = "a new seat is free only if its holder can't use it"
  var joined = sample_state()
  joined.regular_groups.put("ann", "fir")
  expect broken_rule_in(joined, "eve", teacher, db => add_chair(edit db, "fir", 1, "ann")) is none

  // Her lesson 2 is on day 8, and Fir's lesson 1 is on day 9.
  joined.bookings.remove(("ann", 1))
  expect broken_rule_in(joined, "eve", teacher, today: 7, db => add_chair(edit db, "fir", 1, "ann"))
    == rule
  expect broken_rule_in(joined, "eve", teacher, today: 8, db => add_chair(edit db, "fir", 1, "ann"))
    is none
}

test "a member loses a seat only with its session" {
  rule = "a member loses a seat only with its session"
  (role, leavers) = (each(0, teacher), Seat { freed_at: day(0), has_holder_left: true })
  expect broken_rule("ann", role, db => db.seats.remove(("elm", 1, "bo"))) == rule
  expect broken_rule("ann", role, db => db.seats.put(("elm", 1, "bo"), leavers)) == rule
}

test "a session from an earlier day never moves" {
  rule = "a session from an earlier day never moves"
  expect broken_rule("eve", teacher, today: 1, db => db.sessions.put(("oak", 1), session_on(4)))
    is none
  expect broken_rule("eve", teacher, today: 2, db => db.sessions.put(("oak", 1), session_on(4)))
    == rule
}

test "only its reader dismisses a notice" {
  expect broken_rule("ann", db => db.notices.remove(("ann", "1"))) is none
  expect broken_rule("eve", teacher, db => db.notices.remove(("ann", "1"))) is not none
}
