// The changes that a teacher makes to the program.
part of state

pub fn State.add_session(edit self, group_id: Str, lesson: Int, session: Session, now: Moment) {
  group = @group(group_id)
  if @sessions.has((group_id, lesson)) {
    fail calls.invalid("{group.name} already has a session for lesson {lesson}.")
  }

  @check_fits_group(group_id, lesson, session)
  @sessions.insert((group_id, lesson), session)
  for person_id in @members_of(group_id) { @give_seat(person_id, group_id, lesson, now) }
}

fn State.check_fits_group(self, group_id: Str, lesson: Int, session: Session) {
  other = @clash_in_group(group_id, lesson, session) else return
  side = side_word(lesson, other)
  fail calls.invalid("Lesson {lesson} has to come {side} this group's lesson {other}.")
}
