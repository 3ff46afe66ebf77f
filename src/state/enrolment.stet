// Putting people in groups, which gives them a seat in each session that's still to come.
part of state

// Past sessions keep their lists. With no group, the person has no more lessons.
pub fn State.set_group(edit self, person_id: Str, group_id: Text?, now: Moment) {
  claim if old @is_valid() { @is_valid() }
  claim if succeeds { @leaves_no_needed_seat_free(old self, now) }

  // Leaving a group and rejoining it is no way to get a taken seat back.
  claim every key: (Text, Int) {
    if @bookings.row(key) is some(booking) and (old @bookings).row(key) != booking {
      every other_id: Text { (old @bookings).row((other_id, key.1)) != booking }
    }
  }

  if @regular_groups.get(person_id) == group_id { return }
  @regrouped_at.put(person_id, now)
  @cancel_coming_bookings(person_id, now)
  @leave_group(person_id, now)
  if group_id is some(id) { @join_group(person_id, id, now) }
}

fn State.cancel_coming_bookings(edit self, person_id: Str, now: Moment) {
  claim if old @is_valid() { @is_valid() }
  claim every key: (Text, Int) {
    @bookings.row(key) == (old @bookings).row(key)
      or (key.0 == person_id and @bookings.row(key) is none)
  }

  claim every key: SeatKey {
    @seats.row(key)?.has_holder_left == (old @seats).row(key)?.has_holder_left
      or ((old @seats).row(key)?.has_holder_left == true and @seats.row(key) is none)
  }

  for key in @bookings.all().under(person_id).keys() {
    session = @attended(person_id, key.1) else continue
    if not session.has_started(now) { @vacate(person_id, key.1, now) }
  }
}

fn State.leave_group(edit self, person_id: Str, now: Moment) {
  claim if old @is_valid() { @is_valid() }
  claim every key: SeatKey {
    @seats.row(key) == (old @seats).row(key)
      or (key.2 == person_id
        and (old @regular_groups).row(person_id) == key.0
        and (old @seats).row(key) is not none)
  }

  group_id = @regular_groups.get(person_id) else return
  @regular_groups.remove(person_id)
  for lesson in @coming_lessons(group_id, now) { @withdraw_seat((group_id, lesson, person_id)) }
}

// For a seat whose holder has left the group. A colleague who has it keeps it.
fn State.withdraw_seat(edit self, key: SeatKey) {
  if @is_taken(key) {
    _ = @seats.update(key, seat => { seat.has_holder_left = true })
  } else {
    @seats.remove(key)
  }
}

fn State.join_group(edit self, person_id: Str, group_id: Str, now: Moment) {
  claim if old @is_valid() { @is_valid() }
  claim @only_adds_bookings(old self)
  claim @only_gives_seats_to_members(old self, now)
  claim if succeeds { @leaves_no_needed_seat_free(old self, now) }
  claim every key: (Text, Int) {
    key.0 == person_id or @bookings.row(key) == (old @bookings).row(key)
  }

  _ = @group(group_id)
  @regular_groups.put(person_id, group_id)
  for lesson in @coming_lessons(group_id, now) {
    invariant @leaves_no_needed_seat_free(old self, now)

    @give_seat(person_id, group_id, lesson, now)
  }
}

fn State.coming_lessons(self, group_id: Str, now: Moment) -> List<Int> {
  claim every lesson in result {
    @sessions.row((group_id, lesson)) is some(coming) and now < coming.starts
  }

  sessions = @sessions.all().under(group_id).to_list()
  sessions.filter(((_, session)) => not session.has_started(now)).map(((key, _)) => key.1)
}

// The seat is left free if they have this lesson elsewhere, or it's too late for them to have it.
// Fails if only a makeup that's still to come is in the way.
fn State.give_seat(edit self, person_id: Str, group_id: Str, lesson: Int, now: Moment) {
  claim if old @is_valid() { @is_valid() }
  claim @only_adds_bookings(old self)
  claim if succeeds { @leaves_no_needed_seat_free(old self, now) }

  session = @session(group_id, lesson)
  key: SeatKey = (group_id, lesson, person_id)
  @seats.put(key, Seat { freed_at: now })
  if @is_taken(key) or @bookings.has((person_id, lesson)) { return }
  if @clash(person_id, lesson, session) is some(other) {
    if @is_too_late_for(person_id, lesson, session, now) { return }
    fail calls.invalid(@clash_reason(person_id, lesson, other))
  }

  @bookings.put((person_id, lesson), Booking { group_id, holder_id: person_id })
}
