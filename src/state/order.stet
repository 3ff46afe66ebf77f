// What it means for lessons to be in order.
part of state

// The rule itself, for the prover. It calls none of the code below, which enforces it.
spec fn State.is_in_order(self) -> Bool {
  every person_id: Text {
    every lesson: Int {
      every later_lesson: Int {
        if lesson < later_lesson
            and @bookings.row((person_id, lesson)) is some(booking)
            and @bookings.row((person_id, later_lesson)) is some(later_booking)
            and @sessions.row((booking.group_id, lesson)) is some(session)
            and @sessions.row((later_booking.group_id, later_lesson)) is some(later_session) {
          session.ends <= later_session.starts
        }
      }
    }
  }
}

pub spec fn State.is_valid(self) -> Bool {
  @is_in_order() and every key: (Text, Int) {
    if @bookings.row(key) is some(booking) { @sessions.row((booking.group_id, key.1)) is not none }
  }
}

pub proof fn new_state_is_valid() { claim State {}.is_valid() }

// Whether two sessions can both be attended, which takes the earlier lesson to be over by the time
// that the later one starts.
fn are_in_order(lesson: Int, session: Session, other_lesson: Int, other: Session) -> Bool {
  if other_lesson < lesson { return other.ends <= session.starts }
  other_lesson == lesson or session.ends <= other.starts
}

// Returns one of the group's other lessons that `session` would be on the wrong side of.
fn State.clash_in_group(self, group_id: Str, lesson: Int, session: Session) -> Int? {
  for key in @sessions.all().under(group_id).keys() {
    other = @sessions.get(key) else continue
    if not are_in_order(lesson, session, key.1, other) { return key.1 }
  }

  none
}

// The session in which the person has this lesson, whether that's their own group's or a makeup.
fn State.attended(self, person_id: Str, lesson: Int) -> Session? {
  booking = try @bookings.get((person_id, lesson))
  @sessions.get((booking.group_id, lesson))
}

// Returns one of the person's other lessons that `session` would be on the wrong side of.
fn State.clash(self, person_id: Str, lesson: Int, session: Session) -> Int? {
  claim (result is none) == every other_lesson: Int {
    if @attended(person_id, other_lesson) is some(booked) {
      are_in_order(lesson, session, other_lesson, booked)
    }
  }

  for key in @bookings.all().under(person_id).keys() {
    other = @attended(person_id, key.1) else continue
    if not are_in_order(lesson, session, key.1, other) { return key.1 }
  }

  none
}

// Whether the booking under this key, if there is one, is in order with the person's others.
fn State.fits(self, key: (Text, Int)) -> Bool {
  session = @attended(key.0, key.1) else return not @bookings.has(key)
  @clash(key.0, key.1, session) is none
}

fn State.fits_everyone(self, group_id: Str, lesson: Int) -> Bool {
  @bookings_in(group_id, lesson).all(key => @fits(key))
}

fn side_word(lesson: Int, other_lesson: Int) -> Str {
  if lesson < other_lesson { "before" } else { "after" }
}
