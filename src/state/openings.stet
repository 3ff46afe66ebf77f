// Mails the people who are waiting for a makeup when a chair comes free for them. It's part of this
// module because it has to know who is away.
part of state

// However often a colleague changes their mind, a session's chair is announced only this often.
const time_between_alerts = 1h

// A person's id, and the id of a group that has a chair for them.
type Opening = (Text, Text)

// Other modules can hold this, but not look inside.
pub type Openings { lesson: Int, found: Set<Opening> }

pub fn State.openings(self, lesson: Int, now: Moment) -> Openings {
  var found = Set<Opening>()
  group_ids = @groups.all().keys().filter(id => @sessions.has((id, lesson)))
  for id in @regular_groups.all().keys() {
    if @bookings.has((id, lesson)) { continue }
    for group_id in group_ids {
      obstacle = @makeup_obstacle(Learner { id, caller_id: id }, group_id, lesson, now)
      if obstacle is none { _ = found.add((id, group_id)) }
    }
  }

  Openings { lesson, found }
}

pub fn State.announce_openings(edit self, edit tx: saved_state.Tx, since: Openings) {
  lesson = since.lesson
  fresh = @openings(lesson, tx.now).found.keys().filter(opening => not since.found.has(opening))
  for (person_id, group_id) in fresh {
    key = (person_id, group_id, lesson)
    is_too_soon = @alerted_at.get(key) is some(latest) and tx.now < latest + time_between_alerts
    if is_too_soon or person_id == tx.user_id { continue }
    @alerted_at.put(key, tx.now)
    outbox.send(edit tx, person_id, "A chair is free for lesson {lesson}", @alert(group_id, lesson))
  }
}

fn State.alert(self, group_id: Str, lesson: Int) -> Text {
  day = slots.day_text(quebec_time.local(@session(group_id, lesson).starts).date)
  "You can make up lesson {lesson} with {@group(group_id).name} on {day}.\nThe chair goes to whoever takes it first."
}
