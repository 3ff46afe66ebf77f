// Giving up every seat on some days, and coming on those days after all.
part of state

// By Quebec's calendar. Both ends count.
pub data Period { first_day: time.Date, last_day: time.Date }

fn Period.has_coming(self, session: Session, now: Moment) -> Bool {
  not session.has_started(now) and @first_day <= session.day() <= @last_day
}

pub fn State.go_away(edit self, learner: Learner, period: Period, now: Moment) {
  @going_away.put(learner.id, true)  // so that they aren't offered the chairs that this frees
  for lesson in @booked_lessons(learner) {
    session = @attended(learner.id, lesson) else continue
    if not period.has_coming(session, now) { continue }

    // Passing over this one would leave them on a list.
    if @is_in_callers_seat(learner, lesson) {
      fail calls.forbidden(
        "Nothing was changed, since they have your own seat for lesson {lesson}. They or another teacher can give it up."
      )
    }

    @vacate(learner.id, lesson, now)
  }
}

// One of their group's sessions that someone can't be put back in.
pub data Blocked { group_id: Text, lesson: Int, obstacle: Obstacle }

// Puts the learner in each of their group's sessions in the period that the rules allow, and
// returns the others.
pub fn State.come_back(edit self, learner: Learner, period: Period, now: Moment) -> List<Blocked> {
  group_id = @regular_groups.get(learner.id) else return []
  lessons = @lessons_of(group_id).filter(it => period.has_coming(@session(group_id, it), now))

  // A makeup that's yet to be replaced may be in another lesson's way. One that's later than its
  // own group's session only blocks later lessons, so going up clears those. One that's earlier
  // only blocks earlier lessons, so going down clears the rest.
  for lesson in lessons { _ = @try_rejoining(learner, group_id, lesson, now) }

  var blocked = List<Blocked>()
  for lesson in reverse lessons {
    obstacle = @try_rejoining(learner, group_id, lesson, now) else continue
    blocked.push(Blocked { group_id, lesson, obstacle })
  }

  blocked.reversed()
}

// Puts the learner in their own seat, or in another if a colleague has that. Returns what's in the
// way, if it can't.
fn State.try_rejoining(
  edit self,
  learner: Learner,
  group_id: Str,
  lesson: Int,
  now: Moment,
) -> Obstacle? {
  if @bookings.get((learner.id, lesson))?.group_id == group_id { return none }
  if @is_in_callers_seat(learner, lesson) { return :in_callers_seat }
  match @take_back_obstacle(learner, group_id, lesson, now) {
    none => @take_back(learner, group_id, lesson, now)
    some(:seat_taken) => match @makeup_obstacle(learner, group_id, lesson, now) {
      none => @book_makeup(learner, group_id, lesson, now)
      some(:no_chair) => return :seat_taken
      some(obstacle) => return obstacle
    }
    some(obstacle) => return obstacle
  }

  none
}
