// A range of days, such as a closure's or a vacation's.
import calls
import time
import ./slots

// By Quebec's calendar. Both ends count.
pub data Period { first_day: time.Date, last_day: time.Date }

// With no last day, it's just the first.
pub fn Period.new(first_day: time.Date, last_day: time.Date?) -> Period {
  Period { first_day, last_day: last_day else first_day }
}

// For days that someone has entered, which are refused if they're backward.
pub fn Period.checked(first_day: time.Date, last_day: time.Date?) -> Period {
  period = Period(first_day, last_day)
  if period.last_day < period.first_day {
    fail calls.invalid("The last day can't be before the first.", field: "last_day")
  }

  period
}

pub fn Period.covers(self, day: time.Date) -> Bool { @first_day <= day <= @last_day }

pub fn Period.touches_week_of(self, monday: time.Date) -> Bool {
  @first_day.monday() <= monday <= @last_day
}

pub fn Period.day_count(self) -> Int { @last_day.day_number() - @first_day.day_number() + 1 }

// As in "Mon, Mar 8, 2027", or "Mon, Mar 8 to Fri, Mar 12, 2027".
pub fn Period.text(self) -> Text {
  end = "{slots.day_text(@last_day)}, {@last_day.year}"
  if @first_day == @last_day { end } else { "{slots.day_text(@first_day)} to {end}" }
}
