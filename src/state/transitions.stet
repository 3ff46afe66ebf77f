// How the rows may differ from those of an `earlier` state, for the prover. The functions that
// change them claim these, and the rules are proved from those claims.
part of state

// ---- Sessions ----

// The session is later than it was in `earlier`, and is still to come.
pub spec fn State.has_moved_later(self, earlier: State, key: (Text, Int), now: Moment) -> Bool {
  earlier.sessions.row(key) is some(was)
    and @sessions.row(key) is some(session)
    and was.starts < session.starts
    and now < session.starts
}

// No session has been lost or added since `earlier`, and none has moved from an earlier day.
pub spec fn State.only_moves_sessions_later(self, earlier: State, now: Moment) -> Bool {
  every key: (Text, Int) {
    @sessions.row(key) == earlier.sessions.row(key)
      or (@has_moved_later(earlier, key, now)
        and earlier.sessions.row(key) is some(was)
        and not was.is_before_today(now))
  }
}

// Each of these sessions, and any other that has changed since `earlier`, is on an open day.
pub spec fn State.only_moves_to_open_days(self, earlier: State, moves: [Move]) -> Bool {
  every move in moves { @is_on_open_day(move.key()) } and every key: (Text, Int) {
    @sessions.row(key) == earlier.sessions.row(key) or @is_on_open_day(key)
  }
}

// No session has been added since `earlier`, and every seat and booking is as it was, or has gone
// with its session.
pub spec fn State.only_cancels_sessions(self, earlier: State) -> Bool {
  every key: (Text, Int) {
    @sessions.row(key) == earlier.sessions.row(key) or @sessions.row(key) is none
  }
    and every key: SeatKey {
      @seats.row(key) == earlier.seats.row(key)
        or (@seats.row(key) is none and @sessions.row((key.0, key.1)) is none)
    }
    and every key: (Text, Int) {
      @bookings.row(key) == earlier.bookings.row(key)
        or (@bookings.row(key) is none
          and earlier.bookings.row(key) is some(booking)
          and @sessions.row((booking.group_id, key.1)) is none)
    }
}

// ---- Seats ----

// No seat has been added since `earlier`, and no member has lost theirs.
pub spec fn State.keeps_members_seats(self, earlier: State) -> Bool {
  every key: SeatKey {
    if earlier.seats.row(key) is some(seat) {
      seat.has_holder_left
        or @regular_groups.row(key.2) != key.0
        or @seats.row(key)?.has_holder_left == false
    } else {
      @seats.row(key) is none
    }
  }
}

// No member has lost a seat since `earlier`, and each new one is a member's, in a session that's
// still to come.
pub spec fn State.keeps_or_adds_members_seats(self, earlier: State, now: Moment) -> Bool {
  every key: SeatKey {
    if earlier.seats.row(key) is some(seat) {
      seat.has_holder_left
        or @regular_groups.row(key.2) != key.0
        or @seats.row(key)?.has_holder_left == false
    } else {
      @seats.row(key) is none
        or (@regular_groups.row(key.2) == key.0
          and @sessions.row((key.0, key.1)) is some(session)
          and now < session.starts)
    }
  }
}

// Every seat that isn't as it was in `earlier` is a member's, in a session that's still to come.
pub spec fn State.only_gives_seats_to_members(self, earlier: State, now: Moment) -> Bool {
  every key: SeatKey {
    @seats.row(key) == earlier.seats.row(key)
      or (@seats.row(key)?.has_holder_left == false
        and @regular_groups.row(key.2) == key.0
        and @sessions.row((key.0, key.1)) is some(session)
        and now < session.starts)
  }
}

// A seat that `earlier` didn't have is free only if its holder has the lesson elsewhere, or it's
// too late for them to have it.
pub spec fn State.leaves_no_needed_seat_free(self, earlier: State, now: Moment) -> Bool {
  every key: SeatKey {
    if earlier.seats.row(key) is none and @is_free(key) {
      @bookings.row((key.2, key.1)) is not none
        or (@sessions.row((key.0, key.1)) is some(session)
          and @is_too_late_for_spec(key.2, key.1, session, now))
    }
  }
}

// The holder of each seat that `earlier` didn't have is booked for its lesson, or it's too late.
// This says more than `leaves_no_needed_seat_free`, which lets a colleague have the seat instead.
spec fn State.leaves_no_new_holder_unbooked(self, earlier: State, now: Moment) -> Bool {
  every key: SeatKey {
    if earlier.seats.row(key) is none and @seats.row(key) is not none {
      @bookings.row((key.2, key.1)) is not none
        or (@sessions.row((key.0, key.1)) is some(session)
          and @is_too_late_for_spec(key.2, key.1, session, now))
    }
  }
}

// ---- Bookings ----

pub spec fn State.has_rebooked(self, earlier: State, person_id: Str, lesson: Int) -> Bool {
  @bookings.row((person_id, lesson)) != earlier.bookings.row((person_id, lesson))
}

// Every booking in `earlier` is still there, and each new one is for a seat that was free.
pub spec fn State.only_adds_bookings(self, earlier: State) -> Bool {
  every key: (Text, Int) {
    @bookings.row(key) == earlier.bookings.row(key)
      or (earlier.bookings.row(key) is none and every other_id: Text {
        earlier.bookings.row((other_id, key.1)) != @bookings.row(key)
      })
  }
}

// Each booking that `earlier` didn't have is of a member's own seat, which nobody had.
pub spec fn State.only_books_own_seats(self, earlier: State) -> Bool {
  every key: (Text, Int) {
    if @bookings.row(key) is some(booking) and earlier.bookings.row(key) != booking {
      booking.holder_id == key.0
        and @regular_groups.row(key.0) == booking.group_id
        and not earlier.has_occupant(booking.seat(key.1))
    }
  }
}

// Each booking that `earlier` didn't have is of a seat that was free, and replaces none that had
// started or was in the caller's seat. It's borrowed only if a colleague has the person's own.
pub spec fn State.only_rebooks_as_allowed(
  self,
  earlier: State,
  learner: Learner,
  now: Moment,
) -> Bool {
  every key: (Text, Int) {
    if @bookings.row(key) is some(booking) and earlier.bookings.row(key) != booking {
      earlier.is_free(booking.seat(key.1))
        and not earlier.has_begun(key.0, key.1, now)
        and not earlier.is_callers_visitor(learner, key.1)
        and (booking.holder_id == key.0 or @has_occupant((booking.group_id, key.1, key.0)))
    }
  }
}

// Nobody has lost a lesson since `earlier`. All that's changed is that this person has joined
// sessions of their own group in the period.
pub spec fn State.only_rejoins_own_group(
  self,
  earlier: State,
  person_id: Str,
  period: Period,
  now: Moment,
) -> Bool {
  every key: (Text, Int) {
    @bookings.row(key) == earlier.bookings.row(key)
      or (key.0 == person_id
        and @bookings.row(key) is some(booking)
        and @regular_groups.row(key.0) == booking.group_id
        and earlier.bookings.row(key)?.group_id != booking.group_id
        and @is_expected_during(key, period, now))
  }
}
