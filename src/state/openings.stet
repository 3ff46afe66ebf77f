// Mails the people who have no seat for a lesson when a chair comes free for them. It's part of
// this module because it has to know who is away.
part of state

// However often a colleague changes their mind, a session's chair is announced only this often.
const time_between_alerts = 1h

// This runs as part of every change, so it doesn't matter which mutation freed the chair.
fn State.announce_openings(edit self, edit tx: saved_state.Tx, earlier: State) {
  for (group_id, lesson) in @sessions_with_seat_changes(earlier) {
    if earlier.is_full(group_id, lesson) and @has_free_seat(group_id, lesson) {
      @announce(edit tx, earlier, group_id, lesson) catch _ {
        panic("a seat has a session and a group")
      }
    }
  }
}

// Someone who takes or leaves a chair needs no word of one that came free there before.
fn State.drop_needless_alerts(edit self, earlier: State) {
  var needless = List<AlertKey>()
  _ = @bookings.all_changes(earlier.bookings, (key, ended, begun) => {
    if ended is some(booking) { needless.push((key.0, booking.group_id, key.1)) }
    if begun is some(booking) { needless.push((key.0, booking.group_id, key.1)) }
    true
  })

  for key in needless { @held_alerts.remove(key) }
}

// Each is a group's id and a lesson.
fn State.sessions_with_seat_changes(self, earlier: State) -> Set<(Text, Int)> {
  var found = Set<(Text, Int)>()
  _ = @seats.all_changes(earlier.seats, (key, _, _) => {
    _ = found.add((key.0, key.1))
    true
  })

  _ = @bookings.all_changes(earlier.bookings, (key, ended, _) => {
    if ended is some(booking) { _ = found.add((booking.group_id, key.1)) }
    true
  })

  found
}

fn State.has_free_seat(self, group_id: Str, lesson: Int) -> Bool {
  @seats.all().under((group_id, lesson)).keys().any(key => not @is_taken(key))
}

fn State.is_full(self, group_id: Str, lesson: Int) -> Bool {
  @sessions.has((group_id, lesson)) and not @has_free_seat(group_id, lesson)
}

fn State.announce(edit self, edit tx: saved_state.Tx, earlier: State, group_id: Str, lesson: Int) {
  for id in @regular_groups.all().keys() {
    has_just_left = earlier.bookings.get((id, lesson))?.group_id == group_id
    if id == tx.user_id or has_just_left { continue }
    @alert_if_waiting(edit tx, (id, group_id, lesson))
  }
}

// Runs until the server stops.
pub fn send_held_alerts() {
  jobs.when_due(database, db => db.held_alerts.times(it => it.due), send_held_alert)
}

fn send_held_alert(edit db: State, edit tx: saved_state.Tx, key: AlertKey) {
  db.held_alerts.remove(key)
  db.alert_if_waiting(edit tx, key) catch _ { panic("a session has a group") }
}

// If it's too soon after the last mail, this is tried again when the hour is up.
fn State.alert_if_waiting(edit self, edit tx: saved_state.Tx, key: AlertKey) {
  (id, group_id, lesson) = key
  if not @is_waiting_for(id, group_id, lesson, tx.now) { return }
  if @alerted_at.get(key) is some(latest) and tx.now < latest + time_between_alerts {
    @held_alerts.put(key, latest + time_between_alerts)
    return
  }

  @held_alerts.remove(key)  // One that's overdue would otherwise follow this.
  @alerted_at.put(key, tx.now)
  offer = @alert(id, group_id, lesson)
  outbox.send(edit self, edit tx, id, "A chair is free for lesson {lesson}", offer)
}

// They have no seat for this lesson, and could take a chair in this session, which may be their
// own.
fn State.is_waiting_for(self, id: Str, group_id: Str, lesson: Int, now: Moment) -> Bool {
  if @bookings.has((id, lesson)) or not @sessions.has((group_id, lesson)) { return false }
  learner = Learner { id, caller_id: id }
  @makeup_obstacle(learner, group_id, lesson, now) is none
    or @take_back_obstacle(learner, group_id, lesson, now) is none
}

fn State.alert(self, id: Str, group_id: Str, lesson: Int) -> Text {
  day = slots.day_text(@session(group_id, lesson).day())
  offer = if @regular_groups.get(id) == group_id {
    "have lesson {lesson} with your own group"
  } else {
    "make up lesson {lesson} with {@group(group_id).name}"
  }

  "You can {offer} on {day}.\nThe chair goes to whoever takes it first."
}
