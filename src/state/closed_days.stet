// Keeping closed days empty.
part of state

pub fn State.is_closed(self, day: time.Date) -> Bool {
  claim result == @has_closure_on(day)

  @closures.all().values().any(closure => closure.period().covers(day))
}

// The group and lesson of each.
pub fn State.sessions_on_closed_days(self) -> List<(Text, Int)> {
  claim every key: (Text, Int) { result.has(key) != @is_on_open_day(key) }

  @sessions.all().keys().filter(key => @sessions.get(key) is some(it) and @is_closed(it.day()))
}

fn State.check_is_open(self, day: time.Date) {
  if not @is_closed(day) { return }
  reasons =
    @closures.all().values().filter(it => it.period().covers(day)).map(it => Text(it.reason))
  fail calls.invalid("{slots.day_text(day)} is closed ({reasons.join(", ")}).")
}
