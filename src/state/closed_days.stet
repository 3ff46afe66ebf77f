// Keeping closed days empty.
part of state

pub fn State.is_closed(self, day: time.Date) -> Bool {
  claim result == @has_closure_on(day)

  @closures.all().values().any(closure => closure.period().covers(day))
}

pub spec fn State.is_held_during(self, key: (Text, Int), period: Period) -> Bool {
  @sessions.row(key) is some(session) and period.first_day <= session.day() <= period.last_day
}

// The group and lesson of each.
pub fn State.sessions_during(self, period: Period) -> List<(Text, Int)> {
  claim every key: (Text, Int) { result.has(key) == @is_held_during(key, period) }

  @sessions.all().keys().filter(key => @sessions.get(key) is some(it) and period.covers(it.day()))
}

fn State.check_is_open(self, day: time.Date) {
  if not @is_closed(day) { return }
  reasons =
    @closures.all().values().filter(it => it.period().covers(day)).map(it => Text(it.reason))
  fail calls.invalid("{slots.day_text(day)} is closed ({reasons.join(", ")}).")
}
