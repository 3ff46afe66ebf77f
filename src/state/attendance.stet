// Correcting the list of a session that has started.
part of state

// For someone who didn't come and hadn't said so. They can then make the lesson up.
pub fn State.mark_absent(
  edit self,
  _staff: Staff,
  tx: saved_state.Tx,
  person_id: Str,
  group_id: Str,
  lesson: Int,
) {
  @check_has_started(group_id, lesson, tx.now)
  if @bookings.get((person_id, lesson))?.group_id != group_id { return }
  @vacate_for(Learner { id: person_id, caller_id: tx.user_id }, lesson, tx.now)
}

// For someone who sat in their own seat after all.
pub fn State.mark_present(
  edit self,
  _staff: Staff,
  tx: saved_state.Tx,
  person_id: Str,
  group_id: Str,
  lesson: Int,
) {
  own = Booking { group_id, holder_id: person_id }
  if @bookings.get((person_id, lesson)) is some(booking) {
    if booking.group_id == group_id and @is_regular_in(person_id, group_id, lesson) { return }
    fail calls.invalid("They have this lesson with another group.")
  }

  if not @seats.has(own.seat(lesson)) { fail calls.invalid("They have no seat in that session.") }
  if @is_taken(own.seat(lesson)) { fail calls.invalid(Obstacle.seat_taken.reason(lesson)) }
  @check_has_started(group_id, lesson, tx.now)
  if @clash(person_id, lesson, @session(group_id, lesson)) is some(other) {
    fail calls.invalid(Obstacle.out_of_order(other).reason(lesson))
  }

  @bookings.put((person_id, lesson), own)
}

fn State.check_has_started(self, group_id: Str, lesson: Int, now: Moment) {
  if not @session(group_id, lesson).has_started(now) {
    fail calls.invalid("That session hasn't started yet.")
  }
}
