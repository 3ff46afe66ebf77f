// Who may see and do what. Other modules reach seats and bookings only through a function that
// takes a Learner or a Staff, so an export can't forget to ask.
part of state

// Someone whose lessons the caller may see and change. Other modules get one only from `learner`.
pub check Learner { pub readonly id: Text, pub readonly caller_id: Text }

pub fn State.learner(self, user: User, person_id: Str) -> Learner {
  claim if succeeds {
    result.id == person_id and (user.id == person_id or user.role >= Role.teacher.rank())
  }

  is_allowed = user.id == person_id or user.role >= Role.teacher.rank()
  if not is_allowed or not @names.has(person_id) { fail calls.not_found() }
  Learner { id: person_id, caller_id: user.id }
}

// Where a learner has a lesson. It leaves out whose seat a makeup uses.
pub data Place { group_id: Text, is_makeup: Bool }

pub fn State.place(self, learner: Learner, lesson: Int) -> Place? {
  booking = try @bookings.get((learner.id, lesson))
  Place { group_id: booking.group_id, is_makeup: booking.holder_id != learner.id }
}

pub fn State.booked_lessons(self, learner: Learner) -> List<Int> {
  @bookings.all().under(learner.id).keys().map(key => key.1)
}

pub fn State.holds_seat(self, learner: Learner, group_id: Str, lesson: Int) -> Bool {
  @seats.has((group_id, lesson, learner.id))
}

pub data SeatUse { holder_id: Text, has_holder_left: Bool, occupant_id: Text? }

pub fn State.seats_in(self, _staff: Staff, group_id: Str, lesson: Int) -> List<SeatUse> {
  @seats.all().under((group_id, lesson)).map(row => SeatUse {
    holder_id: row.key().2,
    has_holder_left: row.value().has_holder_left,
    occupant_id: @bookings.find(it => it.seat, row.key()).map(((key, _)) => key.0),
  })
}

// Returns none if the row is someone else's.
pub fn own<T>(user: User, stored: Private<T>) -> read T? {
  from stored

  claim if result is not none { stored.owner == user.id }

  stored.read(private_rows.read_as(user.id))
}
