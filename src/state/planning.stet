// The changes that a teacher makes to the program.
part of state

pub fn State.add_session(edit self, group_id: Str, lesson: Int, session: Session, now: Moment) {
  claim if old @is_valid() { @is_valid() }
  claim @only_adds_bookings(old self)
  claim if now < session.starts { @only_gives_seats_to_members(old self, now) }
  claim if succeeds { @leaves_no_needed_seat_free(old self, now) }
  claim if old @are_closed_days_empty() { @are_closed_days_empty() }

  group = @group(group_id)
  if @sessions.has((group_id, lesson)) {
    fail calls.invalid("{group.name} already has a session for lesson {lesson}.")
  }

  @check_is_open(session.day())
  @check_fits_group(group_id, lesson, session)
  @sessions.insert((group_id, lesson), session)
  @forget_lost_slots(group_id, slot_of(session))
  for person_id in @members_of(group_id) {
    invariant @leaves_no_needed_seat_free(old self, now)

    @give_seat(person_id, group_id, lesson, now)
  }
}

// Everyone on the session's list moves with it, so it has to suit them all.
pub fn State.move_session(edit self, group_id: Str, lesson: Int, moved: Session, now: Moment) {
  claim if old @is_valid() { @is_valid() }

  if @session(group_id, lesson).has_started(now) {
    fail calls.invalid(Obstacle.started.reason(lesson))
  }

  @reschedule(group_id, lesson, moved)
}

fn State.reschedule(edit self, group_id: Str, lesson: Int, moved: Session) {
  claim if old (@is_valid() and @sessions.has((group_id, lesson))) { @is_valid() }

  @check_is_open(moved.day())
  @check_fits_group(group_id, lesson, moved)
  @check_fits_list(group_id, lesson, moved)
  @sessions.put((group_id, lesson), moved)
  @forget_lost_slots(group_id, slot_of(moved))
}

// Makeups that its members have booked with other groups stay.
pub fn State.cancel_session(edit self, group_id: Str, lesson: Int) {
  claim if old @is_valid() { @is_valid() }
  claim @only_cancels_sessions(old self)

  @remove_bookings_in(group_id, lesson)
  _ = @seats.remove_range(:under((group_id, lesson)))
  @sessions.remove((group_id, lesson))
}

fn State.remove_bookings_in(edit self, group_id: Str, lesson: Int) {
  claim every key: (Text, Int) {
    was = (old @bookings).row(key)
    @bookings.row(key) == if key.1 == lesson and was?.group_id == group_id { none } else { was }
  }

  keys = @bookings_in(group_id, lesson)
  for done, key in keys {
    invariant every other: (Text, Int) {
      @bookings.row(other)
        == if keys[..done].has(other) { none } else { (old @bookings).row(other) }
    }

    @bookings.remove(key)
  }
}

fn State.check_fits_list(self, group_id: Str, lesson: Int, moved: Session) {
  // Everyone on the list could have this lesson at `moved`, and keep all their others.
  claim if succeeds and @is_valid() {
    every person_id: Text {
      every other_lesson: Int {
        if @bookings.row((person_id, lesson))?.group_id == group_id
            and @bookings.row((person_id, other_lesson)) is some(booking)
            and @sessions.row((booking.group_id, other_lesson)) is some(booked) {
          are_in_order(lesson, moved, other_lesson, booked)
        }
      }
    }
  }

  for key in @bookings_in(group_id, lesson) {
    other = @clash(key.0, lesson, moved) else continue
    fail calls.invalid(@clash_reason(key.0, lesson, other))
  }
}

// Tells a teacher whose lessons a session would put out of order.
fn State.clash_reason(self, person_id: Str, lesson: Int, other: Int) -> Text {
  name = @names.get(person_id) else "Someone"
  "{name} has to have lesson {lesson} {side_word(lesson, other)} lesson {other}. Change their plans first."
}

fn State.check_fits_group(self, group_id: Str, lesson: Int, session: Session) {
  other = @clash_in_group(group_id, lesson, session) else return
  side = side_word(lesson, other)
  fail calls.invalid("Lesson {lesson} has to come {side} this group's lesson {other}.")
}
