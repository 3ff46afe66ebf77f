// Giving up a seat, and taking it back.
part of state

fn State.is_taken(self, seat: SeatKey) -> Bool {
  claim result == any person_id: Text {
    @bookings.row((person_id, seat.1)) == Booking { group_id: seat.0, holder_id: seat.2 }
  }

  not @bookings.all_with_key(it => it.seat, seat).keys().is_empty()
}

// Whether someone other than its holder has this seat.
fn State.is_lent(self, seat: SeatKey) -> Bool {
  // The rules and the code both call this, so only this claim would notice a mistake in it.
  claim if @is_valid() { result == @has_colleague_in(seat) }

  own = Booking { group_id: seat.0, holder_id: seat.2 }
  @is_taken(seat) and @bookings.get((seat.2, seat.1)) != own
}

// Whether the session that the person has booked for this lesson has started.
fn State.has_begun(self, person_id: Str, lesson: Int, now: Moment) -> Bool {
  // The rules and the code both call this, so only this claim would notice a mistake in it.
  claim result
    == (@bookings.row((person_id, lesson)) is some(booking)
      and @sessions.row((booking.group_id, lesson)) is some(booked)
      and booked.starts <= now)

  @attended(person_id, lesson) is some(session) and session.has_started(now)
}

// What keeps someone from taking a seat.
pub type Obstacle =
  | not_their_seat
  | seat_taken
  | not_their_lesson
  | own_group
  | own_seat_free
  | no_chair
  | started
  | already_attended
  | in_callers_seat
  | out_of_order(other_lesson: Int)

pub fn Obstacle.reason(self, lesson: Int) -> Text {
  match self {
    :not_their_seat => "Only its regular holder can take a seat back."
    :seat_taken => "A colleague has taken this seat, so it can't be taken back."
    :not_their_lesson => "Lesson {lesson} isn't on the regular group's schedule."
    :own_group => "A makeup has to be with another group."
    :own_seat_free => "Your own seat is free, so take that back instead."
    :no_chair => "There's no free chair left in that session."
    :started => "That session has already started."
    :already_attended => "The session booked for lesson {lesson} has already started."
    :in_callers_seat => "You can't move a colleague out of your own seat."
    :out_of_order(other) => "Lesson {lesson} has to come {side_word(lesson, other)} lesson {other}."
  }
}

fn State.timing_obstacle(
  self,
  person_id: Str,
  lesson: Int,
  session: Session,
  now: Moment,
) -> Obstacle? {
  if session.has_started(now) { return :started }
  if @has_begun(person_id, lesson, now) { return :already_attended }
  :out_of_order(try @clash(person_id, lesson, session))
}

// Gives up the learner's seat, whether it's their own or borrowed.
pub fn State.give_up(edit self, learner: Learner, group_id: Str, lesson: Int, now: Moment) {
  claim if old (@is_valid() and @may_give_up(learner.id, group_id, lesson, now)) {
    succeeds or old @is_callers_visitor(learner, lesson)
  }

  claim if succeeds { @bookings.row((learner.id, lesson)) is none }
  claim @bookings.differs_only_at(old @bookings, (learner.id, lesson))

  booking = @bookings.get((learner.id, lesson)) else {
    if @regular_groups.get(learner.id) == group_id { return }  // A second press is harmless.
    fail calls.invalid("There's no seat to give up in that session.")
  }

  if booking.group_id != group_id {
    fail calls.invalid("Lesson {lesson} has been booked with another group since you saw it.")
  }

  if @session(group_id, lesson).has_started(now) {
    fail calls.invalid(Obstacle.started.reason(lesson))
  }

  @vacate_for(learner, lesson, now)
}

pub fn State.take_back_obstacle(
  self,
  learner: Learner,
  group_id: Str,
  lesson: Int,
  now: Moment,
) -> Obstacle? {
  session = @session(group_id, lesson)
  is_member = @regular_groups.get(learner.id) == group_id
  if not is_member or not @holds_seat(learner, group_id, lesson) { return :not_their_seat }
  if @is_taken((group_id, lesson, learner.id)) { return :seat_taken }
  @timing_obstacle(learner.id, lesson, session, now)
}

// Puts the learner back in their own seat, in place of any makeup.
pub fn State.take_back(edit self, learner: Learner, group_id: Str, lesson: Int, now: Moment) {
  claim if old (@is_valid() and @may_take_back(learner.id, group_id, lesson, now)) {
    succeeds or old @is_callers_visitor(learner, lesson)
  }

  claim if succeeds {
    @bookings.row((learner.id, lesson)) == Booking { group_id, holder_id: learner.id }
  }

  claim @bookings.differs_only_at(old @bookings, (learner.id, lesson))

  own = Booking { group_id, holder_id: learner.id }
  if @bookings.get((learner.id, lesson)) == own { return }
  if @take_back_obstacle(learner, group_id, lesson, now) is some(obstacle) {
    fail calls.invalid(obstacle.reason(lesson))
  }

  @vacate_for(learner, lesson, now)
  @bookings.put((learner.id, lesson), own)
}

// Frees the learner's seat, unless it's one that the caller has lent them. Otherwise a teacher who
// takes lessons could move a colleague out of their seat, and then take it back.
fn State.vacate_for(edit self, learner: Learner, lesson: Int, now: Moment) {
  if @is_in_callers_seat(learner, lesson) {
    fail calls.forbidden(
      if @place(learner, lesson)?.is_makeup == true {
        "You can't cancel a makeup that uses your own seat."
      } else {
        Obstacle.in_callers_seat.reason(lesson)
      }
    )
  }

  @vacate(learner.id, lesson, now)
}

fn State.is_in_callers_seat(self, learner: Learner, lesson: Int) -> Bool {
  holder_id = @bookings.get((learner.id, lesson))?.holder_id
  holder_id == learner.caller_id and learner.id != learner.caller_id
}

// Frees the seat that the person has for this lesson.
fn State.vacate(edit self, person_id: Str, lesson: Int, now: Moment) {
  booking = @bookings.get((person_id, lesson)) else return
  @bookings.remove((person_id, lesson))
  @free_seat(booking.seat(lesson), now)
}

// For a seat whose booking has just ended.
fn State.free_seat(edit self, key: SeatKey, now: Moment) {
  if @seats.get(key)?.has_holder_left == true {
    @seats.remove(key)
  } else {
    _ = @seats.update(key, seat => { seat.freed_at = now })
  }
}
