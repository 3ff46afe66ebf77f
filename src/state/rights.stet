// What the brief lets an employee do, for the prover. A server that refused everything would keep
// every rule, so the claims that use these also say when a request is granted.
part of state

pub spec fn State.may_make_up(
  self,
  person_id: Str,
  group_id: Str,
  lesson: Int,
  now: Moment,
) -> Bool {
  @regular_groups.row(person_id) is some(regular_id)
    and (regular_id != group_id or @has_colleague_in((group_id, lesson, person_id)))
    and @sessions.row((regular_id, lesson)) is not none
    and @could_attend(person_id, group_id, lesson, now)
    and @has_chair_for(person_id, group_id, lesson)
}

spec fn State.may_take_back(self, person_id: Str, group_id: Str, lesson: Int, now: Moment) -> Bool {
  @regular_groups.row(person_id) == group_id
    and @could_attend(person_id, group_id, lesson, now)
    and @is_free((group_id, lesson, person_id))
}

spec fn State.may_give_up(self, person_id: Str, group_id: Str, lesson: Int, now: Moment) -> Bool {
  @is_booked_in(person_id, group_id, lesson)
    and @sessions.row((group_id, lesson)) is some(session)
    and now < session.starts
}

// The session is still to come, as is any that it would replace, and it keeps the rest in order.
spec fn State.could_attend(self, person_id: Str, group_id: Str, lesson: Int, now: Moment) -> Bool {
  session = @sessions.row((group_id, lesson)) else return false
  now < session.starts and every other_lesson: Int {
    if @bookings.row((person_id, other_lesson)) is some(booking)
        and @sessions.row((booking.group_id, other_lesson)) is some(booked) {
      are_in_order(lesson, session, other_lesson, booked)
        and (other_lesson != lesson or now < booked.starts)
    }
  }
}

pub spec fn State.has_chair_for(self, person_id: Str, group_id: Str, lesson: Int) -> Bool {
  any holder_id: Text {
    holder_id != person_id and @is_free((group_id, lesson, holder_id))
  }
}

spec fn State.is_free(self, seat: SeatKey) -> Bool {
  @seats.row(seat) is not none and every person_id: Text {
    @bookings.row((person_id, seat.1)) != Booking { group_id: seat.0, holder_id: seat.2 }
  }
}

spec fn State.has_occupant(self, seat: SeatKey) -> Bool {
  any person_id: Text {
    @bookings.row((person_id, seat.1)) == Booking { group_id: seat.0, holder_id: seat.2 }
  }
}

spec fn State.has_colleague_in(self, seat: SeatKey) -> Bool {
  any person_id: Text {
    person_id != seat.2
      and @bookings.row((person_id, seat.1)) == Booking { group_id: seat.0, holder_id: seat.2 }
  }
}

// A teacher is acting for a colleague who has the teacher's own seat.
spec fn State.is_callers_visitor(self, learner: Learner, lesson: Int) -> Bool {
  learner.id != learner.caller_id
    and @bookings.row((learner.id, lesson))?.holder_id == learner.caller_id
}
