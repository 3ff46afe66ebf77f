// Making up a lesson in a seat that someone in another group has freed. The same code lends a
// seat in their own group to someone whose own is taken, though that isn't shown as a makeup.
part of state

// The page's choices and the booking itself both go by this. `:no_chair` comes last, so it means
// that the session would do if someone gave up a seat.
pub fn State.makeup_obstacle(
  self,
  learner: Learner,
  group_id: Str,
  lesson: Int,
  now: Moment,
) -> Obstacle? {
  claim succeeds == @sessions.has((group_id, lesson))
  claim if succeeds and @is_valid() {
    (result is none) == @may_make_up(learner.id, group_id, lesson, now)
  }

  claim if succeeds and result is some(:no_chair) {
    not @has_chair_for(learner.id, group_id, lesson)
  }

  session = @session(group_id, lesson)
  regular_id = @regular_groups.get(learner.id) else return :not_their_lesson
  if not @sessions.has((regular_id, lesson)) { return :not_their_lesson }
  if group_id == regular_id and not @is_lent((group_id, lesson, learner.id)) {
    return if @is_taken((group_id, lesson, learner.id)) { :own_group } else { :own_seat_free }
  }

  if @timing_obstacle(learner.id, lesson, session, now) is some(obstacle) { return obstacle }
  if @free_seats(learner, group_id, lesson).is_empty() { :no_chair } else { none }
}

pub fn State.free_chair_count(self, learner: Learner, group_id: Str, lesson: Int) -> Int {
  claim (result > 0) == @has_chair_for(learner.id, group_id, lesson)

  @free_seats(learner, group_id, lesson).size
}

// The seats that other people have freed.
fn State.free_seats(self, learner: Learner, group_id: Str, lesson: Int) -> List<SeatKey> {
  claim every seat in result {
    seat.0 == group_id and seat.1 == lesson and seat.2 != learner.id and @is_free(seat)
  }

  claim result.is_empty() != @has_chair_for(learner.id, group_id, lesson)

  keys = @seats.all().under((group_id, lesson)).keys()
  keys.filter(key => key.2 != learner.id and not @is_taken(key))
}

// Any seat that the learner had for this lesson is freed in the same change, so they never lose one
// without getting the other.
pub fn State.book_makeup(edit self, learner: Learner, group_id: Str, lesson: Int, now: Moment) {
  claim if old (@is_valid() and @may_make_up(learner.id, group_id, lesson, now)) {
    succeeds or old @is_callers_visitor(learner, lesson)
  }

  claim if succeeds { @is_booked_in(learner.id, group_id, lesson) }
  claim @bookings.differs_only_at(old @bookings, (learner.id, lesson))

  if @place(learner, lesson) is some(had) and had.group_id == group_id and had.is_borrowed {
    return
  }

  if @makeup_obstacle(learner, group_id, lesson, now) is some(obstacle) {
    fail calls.invalid(obstacle.reason(lesson))
  }

  seat = @free_seats(learner, group_id, lesson).min_by(key => @lending_order(key))
    else panic("makeup_obstacle has found a free seat")
  @vacate_for(learner, lesson, now)
  @bookings.put((learner.id, lesson), Booking { group_id, holder_id: seat.2 })
}

// A seat whose holder has no makeup is lent last, since they're the likeliest to want it back.
// Otherwise, the first to be freed is the first to go.
fn State.lending_order(self, key: SeatKey) -> (Bool, Moment) {
  seat = @seats.get(key) else panic("a free seat exists")
  (not @bookings.has((key.2, key.1)), seat.freed_at)
}
