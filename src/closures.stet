// Holidays and snowstorms, for which a teacher calls off every group's sessions in one step.
import calls
import time
import server/backend { Now, Staff, Tx }
import ../share/periods { Period }
import ../share/presses { PressId }
import ./previews { Preview }
import ./quebec_time
import ./sliding
import ./state { Closure, State }

const max_days = 90

pub type Reason = state.Reason

// A closure as the screens show it.
pub data ClosureLabel { key id: Text, first_day: time.Date, last_day: time.Date, reason: Text }

// Those that last until `day` or later, soonest first.
pub fn from_day(db: State, day: time.Date) -> List<ClosureLabel> {
  rows = db.closures.all().to_list().filter(((_, closure)) => closure.last_day >= day)
  labels = rows.map(((id, it)) => ClosureLabel {
    id,
    first_day: it.first_day,
    last_day: it.last_day,
    reason: it.reason,
  })

  labels.sorted_by(it => it.first_day)
}

// A closure as it's entered.
pub data Closing { first_day: time.Date, last_day: time.Date?, reason: Reason }

fn Closing.checked(self, now: Moment) -> Closure {
  if @first_day < quebec_time.local(now).date {
    fail calls.invalid("A closure has to begin today or later.", field: "first_day")
  }

  period = Period.checked(@first_day, @last_day)
  if period.day_count() > max_days {
    fail calls.invalid("A closure can last at most {max_days} days.", field: "last_day")
  }

  Closure { first_day: period.first_day, last_day: period.last_day, reason: @reason }
}

export query preview(staff: Staff, now: Now, db: State, closing: Closing) -> Preview {
  plan = sliding.for_closure(db, closing.checked(now).period())
  previews.preview(db, staff, plan.moves, now)
}

export mutation add(
  staff: Staff,
  edit db: State,
  edit tx: Tx,
  closing: Closing,
  digest: Text,
  _press: PressId = none,
) -> Text {
  (id, closure) = (tx.new_id(), closing.checked(tx.now))
  plan = sliding.for_closure(db, closure.period())
  db.closures.insert(id, closure)
  cause = "Closed {closure.period().text()} ({closure.reason})."
  previews.confirm(edit db, edit tx, staff, plan, digest, cause)
  id
}

// Nothing moves back.
export mutation remove(_: Staff, edit db: State, id: Text) { db.closures.remove(id) }
