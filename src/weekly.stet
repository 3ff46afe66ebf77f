// A group's week of slots, repeated. A run of new sessions takes its slots from this, and so do
// lessons that slide past the end of their schedule.
import calls
import ../share/periods { Period }
import ../share/slots { Slot }
import ./sessions { Weekday }
import ./state { State }

pub type Weekly {
  week: List<Slot>,  // the latest seven days' slots, oldest first

  // Those that fell on closed days. The group loses them, which is for the caller to save.
  pub readonly skipped: List<Slot> = [],
}

// Goes on from a week of slots, which are in order.
pub fn Weekly.after(take week: List<Slot>) -> Weekly { Weekly { week } }

// Goes on from `first`, on that day of each week and on the weekdays in `also_on`.
pub fn Weekly.of_run(first: Slot, also_on: [Weekday]) -> Weekly {
  days = [6, 5, 4, 3, 2, 1].filter_map(back => first.date.plus_days(-back))
  earlier = days.filter(date => also_on.has(date.weekday())).map(date => Slot { ..first, date })
  Weekly.after(earlier + [first])
}

// The next slot that's on an open day. `closing` has the days of a closure that isn't saved yet.
pub fn Weekly.next(edit self, db: State, closing: Period? = none) -> Slot {
  loop {
    var slot = @week.remove(0)
    slot.date = slot.date.plus_days(7) else fail calls.invalid("That date is too far off.")
    @week.push(slot)
    is_closing = closing is some(period) and period.covers(slot.date)
    if not is_closing and not db.is_closed(slot.date) { return slot }
    @skipped.push(slot)
  }
}
