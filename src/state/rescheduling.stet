// Moving many sessions at once, with their lists.
part of state

pub data Move { group_id: Text, lesson: Int, to: Session }

// Each move is to a later time, and each group's are in the order of its lessons.
pub fn State.slide(edit self, moves: [Move], now: Moment) {
  // The last one moves first, so that the lessons are in order at each step.
  for move in reverse moves { @move_session(move.group_id, move.lesson, move.to, now) }
}
