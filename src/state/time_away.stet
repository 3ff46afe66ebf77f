// Giving up every seat on some days, and coming on those days after all.
part of state

pub fn State.go_away(edit self, learner: Learner, period: Period, now: Moment) {
  claim if old @is_valid() { @is_valid() }

  // It ends every booking of theirs in the period, and no other.
  claim if succeeds {
    every key: (Text, Int) {
      is_ended = key.0 == learner.id and (old self).is_expected_during(key, period, now)
      @bookings.row(key) == if is_ended { none } else { (old @bookings).row(key) }
    }
  }

  claim if learner.id == learner.caller_id { succeeds }

  lessons = @booked_lessons(learner)
  for done, lesson in lessons {
    invariant every key: (Text, Int) {
      is_ended = key.0 == learner.id
        and lessons[..done].has(key.1)
        and (old self).is_expected_during(key, period, now)
      @bookings.row(key) == if is_ended { none } else { (old @bookings).row(key) }
    }

    session = @attended(learner.id, lesson) else continue
    if not session.is_coming_in(period, now) { continue }

    // Passing over this one would leave them on a list.
    if @is_in_callers_seat(learner, lesson) {
      fail calls.forbidden(
        "Nothing was changed, since they have your own seat for lesson {lesson}. They or another teacher can give it up."
      )
    }

    @vacate(learner.id, lesson, now)
  }
}

// One of their group's sessions that someone can't be put back in.
pub data Blocked { group_id: Text, lesson: Int, obstacle: Obstacle }

// Puts the learner in each of their group's sessions in the period that the rules allow, and
// returns the others.
pub fn State.come_back(edit self, learner: Learner, period: Period, now: Moment) -> List<Blocked> {
  claim if old @is_valid() { @is_valid() }
  claim if succeeds { @only_rejoins_own_group(old self, learner.id, period, now) }
  claim if succeeds { @only_rebooks_as_allowed(old self, learner, now) }
  claim @keeps_members_seats(old self)

  group_id = @regular_groups.get(learner.id) else return []
  lessons = @lessons_of(group_id).filter(it => @session(group_id, it).is_coming_in(period, now))

  // A makeup that's yet to be replaced may be in another lesson's way. One that's later than its
  // own group's session only blocks later lessons, so going up clears those. One that's earlier
  // only blocks earlier lessons, so going down clears the rest.
  for lesson in lessons {
    invariant @only_rejoins_own_group(old self, learner.id, period, now)
    invariant @only_rebooks_as_allowed(old self, learner, now)
    invariant @keeps_members_seats(old self)

    _ = @try_rejoining(learner, group_id, lesson, now)
  }

  var blocked = List<Blocked>()
  for lesson in reverse lessons {
    invariant @only_rejoins_own_group(old self, learner.id, period, now)
    invariant @only_rebooks_as_allowed(old self, learner, now)
    invariant @keeps_members_seats(old self)

    obstacle = @try_rejoining(learner, group_id, lesson, now) else continue
    blocked.push(Blocked { group_id, lesson, obstacle })
  }

  blocked.reversed()
}

// Puts the learner in their own seat, or in another if a colleague has that. Returns what's in the
// way, if it can't.
fn State.try_rejoining(
  edit self,
  learner: Learner,
  group_id: Str,
  lesson: Int,
  now: Moment,
) -> Obstacle? {
  claim if old @is_valid() { @is_valid() }
  claim @bookings.differs_only_at(old @bookings, (learner.id, lesson))
  claim if succeeds {
    (result is none) == @is_booked_in(learner.id, group_id, lesson)
  }

  claim if succeeds and (result is not none or old @is_booked_in(learner.id, group_id, lesson)) {
    identical(self, old self)
  }

  claim if succeeds { @only_rebooks_as_allowed(old self, learner, now) }
  claim @keeps_members_seats(old self)

  if @bookings.get((learner.id, lesson))?.group_id == group_id { return none }
  if @is_in_callers_seat(learner, lesson) { return :in_callers_seat }
  match @take_back_obstacle(learner, group_id, lesson, now) {
    none => @take_back(learner, group_id, lesson, now)
    some(:seat_taken) => match @makeup_obstacle(learner, group_id, lesson, now) {
      none => @book_makeup(learner, group_id, lesson, now)
      some(:no_chair) => return :seat_taken
      some(obstacle) => return obstacle
    }
    some(obstacle) => return obstacle
  }

  none
}

// The person is on the list of a session of this lesson that's in the period, and has yet to start.
pub spec fn State.is_expected_during(self, key: (Text, Int), period: Period, now: Moment) -> Bool {
  @bookings.row(key) is some(booking)
    and @sessions.row((booking.group_id, key.1)) is some(session)
    and now < session.starts
    and period.first_day <= session.day() <= period.last_day
}

pub spec fn State.booked_group(self, person_id: Str, lesson: Int) -> Text? {
  @bookings.row((person_id, lesson))?.group_id
}
