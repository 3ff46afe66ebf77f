// Finding the lessons that someone could no longer have if they took a chair. A lesson with no seat
// sets no limit, so this only leads to a warning.
part of state

// A lesson of the learner's group that they have no seat in, and the coming sessions of it that
// would keep their lessons in order. Any group's count, full or not.
pub type OpenLesson { lesson: Int, sessions: List<Session> }

// It leaves out a lesson that no session fits, since no choice can then cost them that.
pub fn State.open_lessons(self, learner: Learner, now: Moment) -> List<OpenLesson> {
  regular_id = @regular_groups.get(learner.id) else return []
  var found = List<OpenLesson>()
  for lesson in @lessons_of(regular_id) {
    if @bookings.has((learner.id, lesson)) { continue }
    var sessions = @groups.all().keys().filter_map(id => @sessions.get((id, lesson)))
    sessions.retain(it => @timing_obstacle(learner.id, lesson, it, now) is none)
    if not sessions.is_empty() { found.push(OpenLesson { lesson, sessions }) }
  }

  found
}

// Those of the `open` lessons that no session would fit, once this one was attended. Leaving an old
// seat can't save one: a move that rules out a session that fits makes room for no other.
pub fn shut_out_by(open: [OpenLesson], lesson: Int, session: Session) -> List<Int> {
  lost =
    open.filter(it => it.sessions.all(other => is_in_the_way(lesson, session, it.lesson, other)))
  lost.map(it => it.lesson)
}
