// Slots and days for scenes, which start on Monday, March 1, 2027, at 4:00 in Quebec. The clocks go
// forward on March 14.
import time
import ../share/slots { Slot }
import ./closures { Closing, Reason }
import ./vacations { Days }

// An hour on a day in March 2027.
pub fn march(day: Int, hour: Int = 12) -> Slot {
  Slot {
    date: time.Date.of(2027, 3, day) else panic("no such day"),
    start: time.TimeOfDay.of(hour, 0, 0) else panic("no such hour"),
    end: time.TimeOfDay.of(hour + 1, 0, 0) else panic("no such hour"),
    room: "",
  }
}

// Noon on a day in 2027.
pub fn noon(month: Int, day: Int) -> Slot {
  Slot { ..march(1), date: time.Date.of(2027, month, day) else panic("no such day") }
}

// Pine's two kinds of slot, which differ in their times and their room.
pub fn in_a(day: Int) -> Slot { Slot { ..march(day), room: "A" } }
pub fn in_b(day: Int) -> Slot { Slot { ..march(day, hour: 9), room: "B" } }

pub fn in_march(first_day: Int, last_day: Int? = none) -> Days {
  Days { first_day: march(first_day).date, last_day: last_day.map(it => march(it).date) }
}

pub fn closing(first_day: Int, last_day: Int? = none, reason: Reason = "Holiday") -> Closing {
  Closing { first_day: march(first_day).date, last_day: last_day.map(it => march(it).date), reason }
}
