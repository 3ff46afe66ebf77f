// Keeping closed days empty.
part of state

fn Closure.covers(self, day: time.Date) -> Bool { @first_day <= day <= @last_day }

pub fn State.is_closed(self, day: time.Date) -> Bool {
  for row in @closures.all() {
    if row.value().covers(day) { return true }
  }

  false
}

fn State.check_is_open(self, day: time.Date) {
  if not @is_closed(day) { return }
  reasons = @closures.all().values().filter(it => it.covers(day)).map(it => Text(it.reason))
  fail calls.invalid("{slots.day_text(day)} is closed ({reasons.join(", ")}).")
}
