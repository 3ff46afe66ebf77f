// Giving up every seat on some days.
part of state

// By Quebec's calendar. Both ends count.
pub data Period { first_day: time.Date, last_day: time.Date }

fn Period.has_coming(self, session: Session, now: Moment) -> Bool {
  not session.has_started(now) and @first_day <= session.day() <= @last_day
}

pub fn State.go_away(edit self, learner: Learner, period: Period, now: Moment) {
  @going_away.put(learner.id, true)  // so that they aren't offered the chairs that this frees
  for lesson in @booked_lessons(learner) {
    session = @attended(learner.id, lesson) else continue
    if not period.has_coming(session, now) { continue }

    // Passing over this one would leave them on a list.
    if @is_in_callers_seat(learner, lesson) {
      fail calls.forbidden(
        "Nothing was changed, since they have your own seat for lesson {lesson}. They or another teacher can give it up."
      )
    }

    @vacate(learner.id, lesson, now)
  }
}
