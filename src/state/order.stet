// What it means for lessons to be in order.
part of state

// The rule itself, for the prover. It calls none of the code below, which enforces it.
spec fn State.is_in_order(self) -> Bool {
  every person_id: Text {
    every lesson: Int {
      every later_lesson: Int {
        if lesson < later_lesson
            and @bookings.row((person_id, lesson)) is some(booking)
            and @bookings.row((person_id, later_lesson)) is some(later_booking)
            and @sessions.row((booking.group_id, lesson)) is some(session)
            and @sessions.row((later_booking.group_id, later_lesson)) is some(later_session) {
          session.ends <= later_session.starts
        }
      }
    }
  }
}

// Every booking also has to have its session, or adding that later could break the order.
pub spec fn State.is_valid(self) -> Bool {
  @is_in_order() and every key: (Text, Int) {
    if @bookings.row(key) is some(booking) { @sessions.row((booking.group_id, key.1)) is not none }
  }
}

pub proof fn new_state_is_valid() { claim State {}.is_valid() }

// Whether two sessions can both be attended, which takes the earlier lesson to be over by the time
// that the later one starts.
fn are_in_order(lesson: Int, session: Session, other_lesson: Int, other: Session) -> Bool {
  if other_lesson < lesson { return other.ends <= session.starts }
  other_lesson == lesson or session.ends <= other.starts
}

// Returns the group's previous or next lesson, if `session` would be on the wrong side of it.
fn State.clash_in_group(self, group_id: Str, lesson: Int, session: Session) -> Int? {
  earlier = @sessions.all().under(group_id).before((group_id, lesson)).reversed()
  later = @sessions.all().under(group_id).after((group_id, lesson))
  for (key, other) in earlier.limit(1).to_list() + later.limit(1).to_list() {
    if not are_in_order(lesson, session, key.1, other) { return key.1 }
  }

  none
}

// The session in which the person has this lesson, whether that's their own group's or a makeup.
fn State.attended(self, person_id: Str, lesson: Int) -> Session? {
  booking = try @bookings.get((person_id, lesson))
  @sessions.get((booking.group_id, lesson))
}

// Returns the person's previous or next lesson, if `session` would be on the wrong side of it.
fn State.clash(self, person_id: Str, lesson: Int, session: Session) -> Int? {
  // Looking at those two is as good as looking at them all.
  claim if @is_valid() {
    (result is none) == every other_lesson: Int {
      if @attended(person_id, other_lesson) is some(booked) {
        are_in_order(lesson, session, other_lesson, booked)
      }
    }
  }

  if @previous_lesson(person_id, lesson) is some(previous)
      and @attended(person_id, previous) is some(earlier)
      and session.starts < earlier.ends {
    return previous
  }

  next = try @next_lesson(person_id, lesson)
  later = try @attended(person_id, next)
  if later.starts < session.ends { next } else { none }
}

fn State.previous_lesson(self, person_id: Str, lesson: Int) -> Int? {
  claim if result is some(found) { found < lesson and @bookings.has((person_id, found)) }
  claim every other: Int {
    if other < lesson and @bookings.has((person_id, other)) {
      result is some(found) and other <= found
    }
  }

  for row in @bookings.all().under(person_id).before((person_id, lesson)).reversed() {
    return row.key().1
  }

  none
}

fn State.next_lesson(self, person_id: Str, lesson: Int) -> Int? {
  claim if result is some(found) { lesson < found and @bookings.has((person_id, found)) }
  claim every other: Int {
    if lesson < other and @bookings.has((person_id, other)) {
      result is some(found) and found <= other
    }
  }

  for row in @bookings.all().under(person_id).after((person_id, lesson)) { return row.key().1 }
  none
}

// Whether the booking under this key, if there is one, is in order with the person's others.
fn State.fits(self, key: (Text, Int)) -> Bool {
  session = @attended(key.0, key.1) else return not @bookings.has(key)
  @clash(key.0, key.1, session) is none
}

fn State.fits_everyone(self, group_id: Str, lesson: Int) -> Bool {
  @bookings_in(group_id, lesson).all(key => @fits(key))
}

fn side_word(lesson: Int, other_lesson: Int) -> Str {
  if lesson < other_lesson { "before" } else { "after" }
}
