// Giving up seats, and taking them.
part of state

fn State.is_taken(self, seat: SeatKey) -> Bool { @bookings.count_by(it => it.seat, seat) > 0 }

// Frees the seat that the person has for this lesson.
fn State.vacate(edit self, person_id: Str, lesson: Int, now: Moment) {
  booking = @bookings.get((person_id, lesson)) else return
  @bookings.remove((person_id, lesson))
  key = booking.seat(lesson)
  if @seats.get(key)?.has_holder_left == true {
    @seats.remove(key)
  } else {
    _ = @seats.update(key, seat => { seat.freed_at = now })
  }
}
