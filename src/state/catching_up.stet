// A change of group leaves alone the list of a session that has started. If that session then
// moves, its list has to catch up.
part of state

// Takes those who have changed group off these sessions' lists, and returns them.
fn State.drop_leavers(edit self, started: [(Text, Int)], now: Moment) -> List<Loss> {
  var losses = List<Loss>()
  for (group_id, lesson) in started { losses.append(@leavers_in(group_id, lesson)) }
  for (group_id, lesson) in started { @restore_holders(group_id, lesson) }
  for loss in losses { @vacate(loss.person_id, loss.lesson, now) }
  for (group_id, lesson) in started { @withdraw_leavers_seats(group_id, lesson) }
  losses
}

// Those on the list who aren't members, and weren't meant to be visitors: each has left this group,
// or has changed their own since the session started.
fn State.leavers_in(self, group_id: Str, lesson: Int) -> List<Loss> {
  session = @session(group_id, lesson)
  var found = List<Loss>()
  for (person_id, _) in @bookings_in(group_id, lesson) {
    regular_id = @regular_groups.get(person_id)
    if regular_id == group_id { continue }
    is_makeup = not @is_regular_in(person_id, group_id, lesson)
    has_changed = @regrouped_at.get(person_id) is some(at) and session.has_started(at)

    // The time of a change isn't known if an earlier release made it.
    if has_changed or regular_id is none or not is_makeup {
      found.push(Loss { person_id, group_id, lesson, is_makeup })
    }
  }

  found
}

// Someone who has come back to the group holds their old seat again.
fn State.restore_holders(edit self, group_id: Str, lesson: Int) {
  for id in @members_of(group_id) {
    _ = @seats.update((group_id, lesson, id), seat => { seat.has_holder_left = false })
  }
}

fn State.withdraw_leavers_seats(edit self, group_id: Str, lesson: Int) {
  for key in @seats.all().under((group_id, lesson)).keys() {
    if @regular_groups.get(key.2) != group_id { @withdraw_seat(key) }
  }
}

// The seats that members lack in these sessions, since they joined after those had started.
fn State.missing_seats(self, started: [(Text, Int)]) -> List<SeatKey> {
  var found = List<SeatKey>()
  for (group_id, lesson) in started {
    for id in @members_of(group_id) {
      seat: SeatKey = (group_id, lesson, id)
      if not @seats.has(seat) and not @is_taken(seat) { found.push(seat) }
    }
  }

  found
}

fn State.seat_newcomers(edit self, missing: [SeatKey], now: Moment) {
  for (group_id, lesson, id) in missing { @seat_newcomer(id, group_id, lesson, now) }
}

// One who is on the list as a visitor moves to their own seat.
fn State.seat_newcomer(edit self, person_id: Str, group_id: Str, lesson: Int, now: Moment) {
  @give_seat(person_id, group_id, lesson, now)
  is_visiting = @bookings.get((person_id, lesson))?.group_id == group_id
  if is_visiting and not @is_taken((group_id, lesson, person_id)) {
    @vacate(person_id, lesson, now)
    @bookings.put((person_id, lesson), Booking { group_id, holder_id: person_id })
  }
}
