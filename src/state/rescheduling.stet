// Moving many sessions at once, with their lists.
part of state

pub data Move { group_id: Text, lesson: Int, to: Session }

// A makeup that someone had, and no longer has.
pub data Loss { person_id: Text, group_id: Text, lesson: Int }

// Each move is to a later time, and each group's are in the order of its lessons. The makeups are
// set aside meanwhile, so that they're judged only once every session has moved.
pub fn State.slide(edit self, _staff: Staff, moves: [Move], now: Moment) -> List<Loss> {
  makeups = @coming_makeups(now)
  for (key, _) in makeups { @bookings.remove(key) }

  // The last one moves first, so that the lessons are in order at each step.
  for move in reverse moves { @move_session(move.group_id, move.lesson, move.to, now) }
  for (key, booking) in makeups { @keep_if_in_order(key, booking, now) }

  canceled = makeups.filter(((key, _)) => not @bookings.has(key))
  canceled.map(((key, it)) => Loss { person_id: key.0, group_id: it.group_id, lesson: key.1 })
}

// Each person's lowest lesson comes first. A borrowed chair in one's own group isn't a makeup.
fn State.coming_makeups(self, now: Moment) -> List<((Text, Int), Booking)> {
  var found = List<((Text, Int), Booking)>()
  for row in @bookings.all() {
    (key, booking) = (row.key(), row.value())
    if booking.holder_id == key.0 or @regular_groups.get(key.0) == booking.group_id { continue }
    if not @has_begun(key.0, key.1, now) { found.push((key, booking)) }
  }

  found
}

// Puts back a makeup that was set aside, or else frees its seat.
fn State.keep_if_in_order(edit self, key: (Text, Int), booking: Booking, now: Moment) {
  (person_id, lesson) = key
  if @clash(person_id, lesson, @session(booking.group_id, lesson)) is none {
    @bookings.put(key, booking)
  } else {
    @free_seat(booking.seat(lesson), now)
  }
}
