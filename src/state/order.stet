// What it means for lessons to be in order.
part of state

// Whether two sessions can both be attended, which takes the earlier lesson to be over by the time
// that the later one starts.
fn are_in_order(lesson: Int, session: Session, other_lesson: Int, other: Session) -> Bool {
  if other_lesson < lesson { return other.ends <= session.starts }
  other_lesson == lesson or session.ends <= other.starts
}

// Returns one of the group's other lessons that `session` would be on the wrong side of.
fn State.clash_in_group(self, group_id: Str, lesson: Int, session: Session) -> Int? {
  for key in @sessions.all().under(group_id).keys() {
    other = @sessions.get(key) else continue
    if not are_in_order(lesson, session, key.1, other) { return key.1 }
  }

  none
}

fn side_word(lesson: Int, other_lesson: Int) -> Str {
  if lesson < other_lesson { "before" } else { "after" }
}
