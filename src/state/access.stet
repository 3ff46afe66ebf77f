// Who may see and do what. Other modules reach seats and bookings only through a function that
// takes a Learner or a Staff, so an export can't forget to ask.
part of state

// Someone whose lessons the caller may see and change. Other modules get one only from `learner`.
pub check Learner { pub readonly id: Text, pub readonly caller_id: Text }

pub fn State.learner(self, user: User, person_id: Str) -> Learner {
  claim if succeeds {
    result.id == person_id and (user.id == person_id or user.role >= Role.teacher.rank())
  }

  is_allowed = user.id == person_id or user.role >= Role.teacher.rank()
  if not is_allowed or not @names.has(person_id) { fail calls.not_found() }
  Learner { id: person_id, caller_id: user.id }
}

// Where a learner has a lesson. It leaves out whose seat they've borrowed.
pub data Place { group_id: Text, is_makeup: Bool, is_borrowed: Bool }

pub fn State.place(self, learner: Learner, lesson: Int) -> Place? {
  booking = try @bookings.get((learner.id, lesson))
  Place {
    group_id: booking.group_id,
    is_makeup: not @is_regular_in(learner.id, booking.group_id, lesson),
    is_borrowed: booking.holder_id != learner.id,
  }
}

// Whether this is their own group's session. It goes by their seat, so that a change of group
// doesn't change past lists.
fn State.is_regular_in(self, person_id: Str, group_id: Str, lesson: Int) -> Bool {
  @seats.get((group_id, lesson, person_id))?.has_holder_left == false
}

pub fn State.booked_lessons(self, learner: Learner) -> List<Int> {
  claim every lesson: Int { result.has(lesson) == @bookings.has((learner.id, lesson)) }

  @bookings.all().under(learner.id).keys().map(key => key.1)
}

pub fn State.holds_seat(self, learner: Learner, group_id: Str, lesson: Int) -> Bool {
  @seats.has((group_id, lesson, learner.id))
}

pub data SeatUse {
  holder_id: Text,
  has_holder_left: Bool,
  is_holder_attending: Bool,  // in this seat or another
  occupant_id: Text?,
  is_makeup: Bool,
}

pub fn SeatUse.absentee_id(self) -> Text? {
  if @has_holder_left or @is_holder_attending { none } else { @holder_id }
}

pub spec fn State.is_booked_in(self, person_id: Str, group_id: Str, lesson: Int) -> Bool {
  @bookings.row((person_id, lesson))?.group_id == group_id
}

// They hold a seat in this session, and aren't on its list.
pub spec fn State.is_away_from(self, person_id: Str, group_id: Str, lesson: Int) -> Bool {
  @seats.row((group_id, lesson, person_id))?.has_holder_left == false
    and not @is_booked_in(person_id, group_id, lesson)
}

pub fn State.seats_in(self, _staff: Staff, group_id: Str, lesson: Int) -> List<SeatUse> {
  claim if @is_valid() {
    every id: Text {
      result.count(seat => seat.occupant_id == id) == Int(@is_booked_in(id, group_id, lesson))
    }
  }

  claim if @is_valid() {
    every id: Text {
      result.count(seat => seat.absentee_id() == id) == Int(@is_away_from(id, group_id, lesson))
    }
  }

  keys = @seats.all().under((group_id, lesson)).keys()
  var found = List<SeatUse>()
  for done, key in keys {
    invariant if @is_valid() {
      every id: Text {
        found.count(seat => seat.occupant_id == id) == Int(
          @bookings.row((id, lesson)) is some(booking) and keys[..done].has(booking.seat(lesson))
        )
      }
    }

    invariant if @is_valid() {
      every id: Text {
        found.count(seat => seat.absentee_id() == id)
          == Int(@is_away_from(id, group_id, lesson) and keys[..done].has((group_id, lesson, id)))
      }
    }

    prove not keys[..done].has(key)
    prove key.0 == group_id and key.1 == lesson
    found.push(@use_of(key))
  }

  found
}

fn State.use_of(self, key: SeatKey) -> SeatUse {
  claim result.holder_id == key.2 and result.has_holder_left == @seats.row(key)?.has_holder_left
  claim result.is_holder_attending == @is_booked_in(key.2, key.0, key.1)
  claim if @is_valid() {
    every id: Text {
      (result.occupant_id == id)
        == (@bookings.row((id, key.1)) == Booking { group_id: key.0, holder_id: key.2 })
    }
  }

  seat = @seats.get(key) else panic("the seat exists")
  occupant_id: Text? = @bookings.find(it => it.seat, key).map(((booked, _)) => booked.0)
  SeatUse {
    holder_id: key.2,
    has_holder_left: seat.has_holder_left,
    is_holder_attending: @bookings.get((key.2, key.1))?.group_id == key.0,
    occupant_id,
    is_makeup: occupant_id is some(id) and not @is_regular_in(id, key.0, key.1),
  }
}

// Returns none if the row is someone else's.
pub fn own<T>(user: User, stored: Private<T>) -> read T? {
  from stored

  claim if result is not none { stored.owner == user.id }

  stored.read(private_rows.read_as(user.id))
}
