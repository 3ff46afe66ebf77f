// Converts between instants, which the rules compare, and what Quebec's clocks show.
import time
import tzdata
import zone { LocalTime }

const quebec = tzdata.load("America/Montreal") else panic("tzdata has Montreal")

pub fn local(instant: Moment) -> LocalTime { quebec.to_local(instant) }

// Returns none for the hour that the clocks skip in spring, and the first of the two in the fall.
pub fn instant(date: time.Date, of_day: time.TimeOfDay) -> Moment? {
  match quebec.to_moment(LocalTime { date, time: of_day }) {
    :unique(found) | :ambiguous(found, _) => found
    :skipped(_, _) => none
  }
}
