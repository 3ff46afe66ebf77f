// When and where a session meets, as a calendar and a clock in Quebec show it. The page and the
// server's messages both word it here, so that they agree.
import time

pub type Room = Text where it.char_count() <= 60, "Keep the room to 60 characters."

pub data Slot { date: time.Date, start: time.TimeOfDay, end: time.TimeOfDay, room: Room }

pub const weekday_names: [Str; 7] = ["Mon", "Tue", "Wed", "Thu", "Fri", "Sat", "Sun"]

pub fn weekday_text(date: time.Date) -> Text { weekday_names[date.weekday() - 1] }

pub fn month_and_day_text(date: time.Date) -> Text {
  "{time.month_names[date.month - 1].first_bytes(3)} {date.day}"
}

pub fn day_text(date: time.Date) -> Text { "{weekday_text(date)}, {month_and_day_text(date)}" }

fn clock_text(of_day: time.TimeOfDay) -> Text { "{of_day.hour}:{of_day.minute.zero_pad(2)}" }

pub fn Slot.hours_text(self) -> Text { "{clock_text(@start)}–{clock_text(@end)}" }

// As in "Mon, Mar 8, 12:00–13:00".
pub fn Slot.when_text(self) -> Text { "{day_text(@date)}, {@hours_text()}" }

pub fn Slot.when_and_where_text(self) -> Text {
  if @room.is_blank() { @when_text() } else { "{@when_text()} · {@room}" }
}

// As in "lesson 1", or "lessons 1, 2 and 4".
pub fn lessons_text(lessons: [Int]) -> Text {
  last = lessons.last() else return "no lessons"
  if lessons.size == 1 { return "lesson {last}" }
  "lessons {lessons[..lessons.size - 1].map(it => "{it}").join(", ")} and {last}"
}

expect lessons_text([1]) == "lesson 1" and lessons_text([1, 2, 4]) == "lessons 1, 2 and 4"
