// Moving many sessions at once, with their lists.
part of state

pub data Move { group_id: Text, lesson: Int, to: Session }

// A session whose list someone has been taken off. If it wasn't a makeup, it was a former group's.
pub data Loss { person_id: Text, group_id: Text, lesson: Int, is_makeup: Bool }

// Each move is to a later time, and each group's are in the order of its lessons. The makeups are
// set aside meanwhile, so that they're judged only once every session has moved.
pub fn State.slide(edit self, _staff: Staff, moves: [Move], now: Moment) -> List<Loss> {
  started = moves.filter(it => @session(it.group_id, it.lesson).has_started(now))
  for move in started { @check_can_restart(move.group_id, move.lesson, now) }

  var losses = List<Loss>()
  for move in started {
    leavers = @leavers_in(move.group_id, move.lesson)
    @restore_holders(move.group_id, move.lesson)
    for leaver in leavers { @vacate(leaver.person_id, move.lesson, now) }
    @withdraw_leavers_seats(move.group_id, move.lesson)
    losses.append(leavers)
  }

  makeups = @unsettled_makeups(started, now)
  for (key, _) in makeups { @bookings.remove(key) }

  // The last one moves first, so that the lessons are in order at each step.
  for move in reverse moves { @reschedule(move.group_id, move.lesson, move.to) }

  // A newcomer starts out in their seat unless they keep a makeup of its lesson, so that's judged
  // first.
  for move in started {
    for id in @newcomers_to(move.group_id, move.lesson) {
      if makeups.first_where(it => it.0 == (id, move.lesson)) is some((key, booking)) {
        @keep_if_in_order(key, booking, now)
      }

      @seat_newcomer(id, move.group_id, move.lesson, now)
    }
  }

  for (key, booking) in makeups {
    @keep_if_in_order(key, booking, now)
    if @bookings.get(key) != booking {
      losses.push(Loss {
        person_id: key.0,
        group_id: booking.group_id,
        lesson: key.1,
        is_makeup: true,
      })
    }
  }

  losses.sorted_by(it => (it.lesson, it.person_id))
}

// A session that started today may not have taken place, so it can be held again.
fn State.check_can_restart(self, group_id: Str, lesson: Int, now: Moment) {
  if @session(group_id, lesson).is_before_today(now) {
    fail calls.invalid("A session from an earlier day can't be postponed.")
  }

  group = @group(group_id)
  outcome = "so lesson {lesson} with {group.name} can't move"
  if next_lesson(@sessions, group_id, lesson) is some(next)
      and @session(group_id, next).has_started(now) {
    fail calls.invalid("{group.name} has started lesson {next}, {outcome}.")
  }

  for (id, _) in @bookings_in(group_id, lesson) {
    next = next_lesson(@bookings, id, lesson) else continue
    if @has_begun(id, next, now) {
      fail calls.invalid("{@names.get(id) else "Someone"} has started lesson {next}, {outcome}.")
    }
  }
}

// The makeups that are to come, or will be once the `started` sessions have moved. Each person's
// lowest lesson comes first. A borrowed chair in one's own group isn't a makeup.
fn State.unsettled_makeups(self, started: [Move], now: Moment) -> List<((Text, Int), Booking)> {
  var found = List<((Text, Int), Booking)>()
  for row in @bookings.all() {
    (key, booking) = (row.key(), row.value())
    if booking.holder_id == key.0 or @regular_groups.get(key.0) == booking.group_id { continue }
    is_restarting = started.any(it => it.group_id == booking.group_id and it.lesson == key.1)
    if is_restarting or not @has_begun(key.0, key.1, now) { found.push((key, booking)) }
  }

  found
}

// Puts back a makeup that was set aside, or else frees its seat.
fn State.keep_if_in_order(edit self, key: (Text, Int), booking: Booking, now: Moment) {
  if @bookings.has(key) { return }  // It has been judged.
  (person_id, lesson) = key
  if @clash(person_id, lesson, @session(booking.group_id, lesson)) is none {
    @bookings.put(key, booking)
  } else {
    @free_seat(booking.seat(lesson), now)
  }
}
