// Finding what would put lessons out of order.
part of state

// Whether two sessions can both be attended, which takes the earlier lesson to be over by the time
// that the later one starts.
spec fn are_in_order(lesson: Int, session: Session, other_lesson: Int, other: Session) -> Bool {
  if other_lesson < lesson { return other.ends <= session.starts }
  other_lesson == lesson or session.ends <= other.starts
}

// Returns the group's previous or next lesson, if `session` would be on the wrong side of it.
fn State.clash_in_group(self, group_id: Str, lesson: Int, session: Session) -> Int? {
  claim if @are_groups_in_order() {
    (result is none) == every other_lesson: Int {
      if @sessions.row((group_id, other_lesson)) is some(other) {
        are_in_order(lesson, session, other_lesson, other)
      }
    }
  }

  if previous_lesson(@sessions, group_id, lesson) is some(previous)
      and @sessions.get((group_id, previous)) is some(earlier)
      and session.starts < earlier.ends {
    return previous
  }

  next = try next_lesson(@sessions, group_id, lesson)
  later = try @sessions.get((group_id, next))
  if later.starts < session.ends { next } else { none }
}

// The session in which the person has this lesson, whether that's their own group's or a makeup.
fn State.attended(self, person_id: Str, lesson: Int) -> Session? {
  booking = try @bookings.get((person_id, lesson))
  @sessions.get((booking.group_id, lesson))
}

// Returns the person's previous or next lesson, if `session` would be on the wrong side of it.
fn State.clash(self, person_id: Str, lesson: Int, session: Session) -> Int? {
  claim if result is not none { @is_out_of_order_spec(person_id, lesson, session) }

  // Looking at those two is as good as looking at them all.
  claim if @is_valid() {
    (result is none) == every other_lesson: Int {
      if @attended(person_id, other_lesson) is some(booked) {
        are_in_order(lesson, session, other_lesson, booked)
      }
    }
  }

  if previous_lesson(@bookings, person_id, lesson) is some(previous)
      and @attended(person_id, previous) is some(earlier)
      and session.starts < earlier.ends {
    return previous
  }

  next = try next_lesson(@bookings, person_id, lesson)
  later = try @attended(person_id, next)
  if later.starts < session.ends { next } else { none }
}

// The person has already started a lesson that this one would be out of order with. No change to
// their plans can then make it fit.
spec fn State.is_too_late_for_spec(
  self,
  person_id: Str,
  lesson: Int,
  session: Session,
  now: Moment,
) -> Bool {
  any other_lesson: Int {
    @bookings.row((person_id, other_lesson)) is some(booking)
      and @sessions.row((booking.group_id, other_lesson)) is some(had)
      and had.starts <= now
      and not are_in_order(lesson, session, other_lesson, had)
  }
}

fn State.is_too_late_for(self, person_id: Str, lesson: Int, session: Session, now: Moment) -> Bool {
  // The rules and the code both call this, so only this claim would notice a mistake in it.
  claim result == @is_too_late_for_spec(person_id, lesson, session, now)

  @bookings.all().under(person_id).keys().any(((_, other_lesson)) => {
    had = @attended(person_id, other_lesson) else return false
    had.has_started(now) and is_in_the_way(lesson, session, other_lesson, had)
  })
}

// The person has a seat in a lesson that this one would be out of order with.
spec fn State.is_out_of_order_spec(self, person_id: Str, lesson: Int, session: Session) -> Bool {
  any other_lesson: Int {
    @bookings.row((person_id, other_lesson)) is some(booking)
      and @sessions.row((booking.group_id, other_lesson)) is some(booked)
      and not are_in_order(lesson, session, other_lesson, booked)
  }
}

fn State.is_out_of_order(self, person_id: Str, lesson: Int, session: Session) -> Bool {
  claim result == @is_out_of_order_spec(person_id, lesson, session)

  @bookings.all().under(person_id).keys().any(((_, other_lesson)) => {
    booked = @attended(person_id, other_lesson) else return false
    is_in_the_way(lesson, session, other_lesson, booked)
  })
}

fn is_in_the_way(lesson: Int, session: Session, other_lesson: Int, other: Session) -> Bool {
  (other_lesson < lesson and session.starts < other.ends)
    or (lesson < other_lesson and other.starts < session.ends)
}

// The nearest earlier lesson among a person's bookings, or a group's sessions.
fn previous_lesson<V: Copy + Owned, By: store.Indexes<(Text, Int), V>>(
  rows: store.Table<(Text, Int), V, store.InMemory, By>,
  id: Str,
  lesson: Int,
) -> Int? {
  claim if result is some(found) { found < lesson and rows.has((id, found)) }
  claim every other: Int {
    if other < lesson and rows.has((id, other)) { result is some(found) and other <= found }
  }

  for row in rows.all().under(id).before((id, lesson)).reversed() { return row.key().1 }
  none
}

fn next_lesson<V: Copy + Owned, By: store.Indexes<(Text, Int), V>>(
  rows: store.Table<(Text, Int), V, store.InMemory, By>,
  id: Str,
  lesson: Int,
) -> Int? {
  claim if result is some(found) { lesson < found and rows.has((id, found)) }
  claim every other: Int {
    if lesson < other and rows.has((id, other)) { result is some(found) and found <= other }
  }

  for row in rows.all().under(id).after((id, lesson)) { return row.key().1 }
  none
}

// Whether the booking under this key, if there is one, is in order with the person's others.
fn State.fits(self, key: (Text, Int)) -> Bool {
  session = @attended(key.0, key.1) else return not @bookings.has(key)
  @clash(key.0, key.1, session) is none
}

fn State.fits_everyone(self, group_id: Str, lesson: Int) -> Bool {
  @bookings_in(group_id, lesson).all(key => @fits(key))
}

fn side_word(lesson: Int, other_lesson: Int) -> Str {
  if lesson < other_lesson { "before" } else { "after" }
}
