// What's true of the rows after every change, for the prover. It calls none of the code that
// enforces it.
part of state

pub spec fn State.is_valid(self) -> Bool {
  @is_in_order() and @are_groups_in_order() and @is_everyone_seated() and @is_no_seat_shared()
}

pub proof fn new_state_is_valid() {
  claim State {}.is_valid() and State {}.are_closed_days_empty()
}

spec fn State.is_in_order(self) -> Bool {
  every person_id: Text {
    every lesson: Int {
      every later_lesson: Int {
        if lesson < later_lesson
            and @bookings.row((person_id, lesson)) is some(booking)
            and @bookings.row((person_id, later_lesson)) is some(later_booking)
            and @sessions.row((booking.group_id, lesson)) is some(session)
            and @sessions.row((later_booking.group_id, later_lesson)) is some(later_session) {
          session.ends <= later_session.starts
        }
      }
    }
  }
}

spec fn State.are_groups_in_order(self) -> Bool {
  every group_id: Text {
    every lesson: Int {
      every later_lesson: Int {
        if lesson < later_lesson
            and @sessions.row((group_id, lesson)) is some(session)
            and @sessions.row((group_id, later_lesson)) is some(later_session) {
          session.ends <= later_session.starts
        }
      }
    }
  }
}

// Every booking also has to have its session, or adding that later could break the order.
spec fn State.is_everyone_seated(self) -> Bool {
  every key: (Text, Int) {
    if @bookings.row(key) is some(booking) {
      @sessions.row((booking.group_id, key.1)) is not none
        and @seats.row((booking.group_id, key.1, booking.holder_id)) is not none
    }
  }
}

spec fn State.is_no_seat_shared(self) -> Bool {
  every key: (Text, Int) {
    every other_id: Text {
      if @bookings.row(key) is some(booking) and @bookings.row((other_id, key.1)) == booking {
        other_id == key.0
      }
    }
  }
}

// This isn't part of `is_valid`, since a closure is saved just before its sessions slide away.
pub spec fn State.are_closed_days_empty(self) -> Bool {
  every key: (Text, Int) { @is_on_open_day(key) }
}

pub spec fn State.is_on_open_day(self, key: (Text, Int)) -> Bool {
  if @sessions.row(key) is some(session) { not @has_closure_on(session.day()) }
}

spec fn State.has_closure_on(self, day: time.Date) -> Bool {
  any id: Text {
    @closures.row(id) is some(closure) and closure.first_day <= day <= closure.last_day
  }
}
