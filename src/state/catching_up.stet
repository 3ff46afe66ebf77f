// A change of group leaves alone the list of a session that has started. If that session then
// moves, its list has to catch up.
part of state

// Takes those who have changed group off these sessions' lists, and returns them.
fn State.drop_leavers(edit self, started: [(Text, Int)], now: Moment) -> List<Loss> {
  claim if old @is_valid() { @is_valid() }
  claim @keeps_members_seats(old self)
  claim if succeeds {
    every key: (Text, Int) {
      @bookings.row(key) == (old @bookings).row(key)
        or (@bookings.row(key) is none
          and (old @bookings).row(key) is some(had)
          and @regular_groups.row(key.0) != had.group_id
          and started.has((had.group_id, key.1))
          and any loss in result { loss.key() == key and (old self).is_rightly_marked(loss) })
    }
  }

  var losses = List<Loss>()
  for (group_id, lesson) in started {
    invariant every loss in losses {
      started.has((loss.group_id, loss.lesson))
        and @is_booked_in(loss.person_id, loss.group_id, loss.lesson)
        and @regular_groups.row(loss.person_id) != loss.group_id
        and @is_rightly_marked(loss)
    }

    losses.append(@leavers_in(group_id, lesson))
  }

  for (group_id, lesson) in started { @restore_holders(group_id, lesson) }
  @unbook(losses, now)
  for (group_id, lesson) in started { @withdraw_leavers_seats(group_id, lesson) }
  losses
}

fn State.unbook(edit self, losses: [Loss], now: Moment) {
  claim if old @is_valid() { @is_valid() }
  claim @keeps_members_seats(old self)
  claim every key: (Text, Int) {
    @bookings.row(key) == (old @bookings).row(key)
      or (@bookings.row(key) is none and any loss in losses { loss.key() == key })
  }

  for loss in losses { @vacate(loss.person_id, loss.lesson, now) }
}

// Those on the list who aren't members, and weren't meant to be visitors: each has left this group,
// or has changed their own since the session started.
fn State.leavers_in(self, group_id: Str, lesson: Int) -> List<Loss> {
  claim if succeeds {
    every loss in result {
      loss.group_id == group_id
        and loss.lesson == lesson
        and @is_booked_in(loss.person_id, group_id, lesson)
        and @regular_groups.row(loss.person_id) != group_id
        and @is_rightly_marked(loss)
    }
  }

  session = @session(group_id, lesson)
  var found = List<Loss>()
  for (person_id, _) in @bookings_in(group_id, lesson) {
    regular_id = @regular_groups.get(person_id)
    if regular_id == group_id { continue }
    is_makeup = not @is_regular_in(person_id, group_id, lesson)
    has_changed = @regrouped_at.get(person_id) is some(at) and session.has_started(at)

    // The time of a change isn't known if an earlier release made it.
    if has_changed or regular_id is none or not is_makeup {
      found.push(Loss { person_id, group_id, lesson, is_makeup })
    }
  }

  found
}

// Someone who has come back to the group holds their old seat again.
fn State.restore_holders(edit self, group_id: Str, lesson: Int) {
  claim if old @is_valid() { @is_valid() }
  claim @keeps_members_seats(old self)

  for id in @members_of(group_id) {
    _ = @seats.update((group_id, lesson, id), seat => { seat.has_holder_left = false })
  }
}

fn State.withdraw_leavers_seats(edit self, group_id: Str, lesson: Int) {
  claim if old @is_valid() { @is_valid() }
  claim @keeps_members_seats(old self)

  for key in @seats.all().under((group_id, lesson)).keys() {
    if @regular_groups.get(key.2) != group_id { @withdraw_seat(key) }
  }
}

// The seats that members lack in these sessions, since they joined after those had started.
fn State.missing_seats(self, started: [(Text, Int)]) -> List<SeatKey> {
  claim every seat in result {
    started.has((seat.0, seat.1))
      and @regular_groups.row(seat.2) == seat.0
      and @seats.row(seat) is none
      and not @has_occupant(seat)
  }

  var found = List<SeatKey>()
  for (group_id, lesson) in started {
    for id in @members_of(group_id) {
      seat: SeatKey = (group_id, lesson, id)
      if not @seats.has(seat) and not @is_taken(seat) { found.push(seat) }
    }
  }

  found
}

fn State.seat_newcomers(edit self, missing: [SeatKey], now: Moment) {
  claim if old @is_valid() { @is_valid() }
  claim if succeeds { @leaves_no_new_holder_unbooked(old self, now) }
  claim every key: SeatKey {
    if (old @seats).row(key)?.has_holder_left == false { @seats.row(key)?.has_holder_left == false }
  }

  claim every key: SeatKey {
    if (old @seats).row(key) is none and @seats.row(key) is not none { missing.has(key) }
  }

  claim every key: (Text, Int) {
    was = (old @bookings).row(key)
    @bookings.row(key) == was
      or (@bookings.row(key) is some(own)
        and own.holder_id == key.0
        and missing.has(own.seat(key.1))
        and (was is none or was?.group_id == own.group_id))
  }

  for (group_id, lesson, id) in missing {
    invariant @leaves_no_new_holder_unbooked(old self, now)

    @seat_newcomer(id, group_id, lesson, now)
  }
}

// One who is on the list as a visitor moves to their own seat.
fn State.seat_newcomer(edit self, person_id: Str, group_id: Str, lesson: Int, now: Moment) {
  claim if old @is_valid() { @is_valid() }
  claim if succeeds { @leaves_no_new_holder_unbooked(old self, now) }
  claim every key: SeatKey {
    if (old @seats).row(key)?.has_holder_left == false { @seats.row(key)?.has_holder_left == false }
  }

  claim every key: SeatKey {
    if (old @seats).row(key) is none and @seats.row(key) is not none {
      key == (group_id, lesson, person_id)
    }
  }

  claim every key: (Text, Int) {
    was = (old @bookings).row(key)
    @bookings.row(key) == was
      or (key == (person_id, lesson)
        and @bookings.row(key) == Booking { group_id, holder_id: person_id }
        and (was is none or was?.group_id == group_id))
  }

  if @is_taken((group_id, lesson, person_id)) { panic("nobody has a seat that isn't there yet") }
  is_visiting = @bookings.get((person_id, lesson))?.group_id == group_id
  @give_seat(person_id, group_id, lesson, now)
  if is_visiting {
    @vacate(person_id, lesson, now)
    @bookings.put((person_id, lesson), Booking { group_id, holder_id: person_id })
  }
}
