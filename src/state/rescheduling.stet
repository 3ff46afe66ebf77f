// Moving many sessions at once, with their lists.
part of state

pub data Move { group_id: Text, lesson: Int, to: Session }

pub fn Move.key(self) -> (Text, Int) { (@group_id, @lesson) }

// A session whose list someone has been taken off. If it wasn't a makeup, it was a former group's.
pub data Loss { person_id: Text, group_id: Text, lesson: Int, is_makeup: Bool }

fn Loss.key(self) -> (Text, Int) { (@person_id, @lesson) }

// A booking, and the person and lesson that are its key.
type Makeup = ((Text, Int), Booking)

// Each move is to a later time, and each group's are in the order of its lessons. The makeups are
// set aside meanwhile, so that they're judged only once every session has moved.
pub fn State.slide(edit self, _staff: Staff, moves: [Move], now: Moment) -> List<Loss> {
  claim if succeeds and old @is_valid() { @is_valid() }
  claim if succeeds { @only_moves_sessions_later(old self, now) }
  claim if succeeds { @keeps_or_adds_members_seats(old self, now) }
  claim if succeeds { @leaves_no_needed_seat_free(old self, now) }
  claim if succeeds { @only_books_own_seats(old self) }

  // Nobody is taken out of a lesson with their present group.
  claim if succeeds {
    every key: (Text, Int) {
      if (old @bookings).row(key) is some(had) and @regular_groups.row(key.0) == had.group_id {
        @is_booked_in(key.0, had.group_id, key.1)
      }
    }
  }

  // Everyone who comes off a list is in the result, which is what the preview is made from.
  claim if succeeds {
    every key: (Text, Int) {
      if (old @bookings).row(key) is some(had) and not @is_booked_in(key.0, had.group_id, key.1) {
        any loss in result { loss.key() == key and (old self).is_rightly_marked(loss) }
      }
    }
  }

  // A booking ends only if its session had started and is now to come, or it's now out of order.
  claim if succeeds {
    every key: (Text, Int) {
      if (old @bookings).row(key) is some(had)
          and @bookings.row(key) != had
          and @sessions.row((had.group_id, key.1)) is some(session) {
        ((old @sessions).row((had.group_id, key.1)) is some(was)
            and was.starts <= now < session.starts)
          or @is_out_of_order_spec(key.0, key.1, session)
      }
    }
  }

  // A teacher may end a makeup in their own seat only in a change that moves a session, by
  // `holders_cant_unseat_visitors`. So either nothing changes, or this names one that has moved.
  // Any would do, and the first is sure to exist.
  claim if succeeds {
    if moves.is_empty() {
      identical(self, old self)
    } else {
      @has_moved_later(old self, moves[0].key(), now)
    }
  }

  claim if succeeds { @only_moves_to_open_days(old self, moves) }

  if moves.is_empty() { return [] }
  started = @started_sessions(moves, now)
  newcomers = @missing_seats(started)
  leavers = @drop_leavers(started, now)
  makeups = @set_makeups_aside(started, now)
  @move_all(moves, now)

  // A newcomer starts out in their seat unless they keep a makeup of its lesson, so that one is
  // judged before their others.
  first = makeups.filter(((key, _)) => newcomers.any(seat => (seat.2, seat.1) == key))
  rest = makeups.filter(((key, _)) => not newcomers.any(seat => (seat.2, seat.1) == key))
  canceled_first = @keep_those_in_order(first, now)
  @seat_newcomers(newcomers, now)
  canceled = @keep_those_in_order(rest, now)
  leavers + canceled_first + canceled
}

// The group and lesson of each that has started. Fails if one of those can't move.
fn State.started_sessions(self, moves: [Move], now: Moment) -> List<(Text, Int)> {
  claim if succeeds {
    every key in result {
      @sessions.row(key) is some(session)
        and session.starts <= now
        and any move in moves { move.key() == key }
    }
  }

  claim if succeeds {
    every move in moves {
      @sessions.row(move.key()) is some(session) and not session.is_before_today(now)
    }
  }

  var found = List<(Text, Int)>()
  for move in moves {
    if not @session(move.group_id, move.lesson).has_started(now) { continue }
    @check_can_restart(move.group_id, move.lesson, now)
    found.push(move.key())
  }

  found
}

// A session that started today may not have taken place, so it can be held again.
fn State.check_can_restart(self, group_id: Str, lesson: Int, now: Moment) {
  if @session(group_id, lesson).is_before_today(now) {
    fail calls.invalid("A session from an earlier day can't be postponed.")
  }

  group = @group(group_id)
  outcome = "so lesson {lesson} with {group.name} can't move"
  if next_lesson(@sessions, group_id, lesson) is some(next)
      and @session(group_id, next).has_started(now) {
    fail calls.invalid("{group.name} has started lesson {next}, {outcome}.")
  }

  for (id, _) in @bookings_in(group_id, lesson) {
    next = next_lesson(@bookings, id, lesson) else continue
    if @has_begun(id, next, now) {
      fail calls.invalid("{@names.get(id) else "Someone"} has started lesson {next}, {outcome}.")
    }
  }
}

// Unbooks the makeups that are to come, or will be once the `started` sessions have moved, and
// returns them with each person's lowest lesson first. A borrowed chair in one's own group isn't
// one.
fn State.set_makeups_aside(edit self, started: [(Text, Int)], now: Moment) -> List<Makeup> {
  claim if old @is_valid() { @is_valid() }
  claim every (key, booking) in result {
    (old @bookings).row(key) == booking and @regular_groups.row(key.0) != booking.group_id
  }

  claim every key: (Text, Int) {
    @bookings.row(key)
      == if result.any(it => it.0 == key) { none } else { (old @bookings).row(key) }
  }

  var found = List<Makeup>()
  for row in @bookings.all() {
    (key, booking) = (row.key(), row.value())
    if booking.holder_id == key.0 or @regular_groups.get(key.0) == booking.group_id { continue }
    if started.has((booking.group_id, key.1)) or not @has_begun(key.0, key.1, now) {
      found.push((key, booking))
    }
  }

  for (key, _) in found { @bookings.remove(key) }
  found
}

// The last one moves first, so that the lessons are in order at each step.
fn State.move_all(edit self, moves: [Move], now: Moment) {
  claim if old @is_valid() { @is_valid() }
  claim if succeeds {
    every move in moves { @has_moved_later(old self, move.key(), now) }
  }

  claim every key: (Text, Int) {
    @sessions.row(key) == (old @sessions).row(key)
      or (@has_moved_later(old self, key, now) and any move in moves { move.key() == key })
  }

  claim if succeeds { @only_moves_to_open_days(old self, moves) }

  for move in reverse moves {
    is_later = @session(move.group_id, move.lesson).starts < move.to.starts and now < move.to.starts
    if not is_later {
      panic("a lesson slides to a later slot, which hasn't started")
    }

    @reschedule(move.group_id, move.lesson, move.to)
  }
}

// Books each makeup again if it's in order with all that's been kept, and returns the others.
fn State.keep_those_in_order(edit self, makeups: [Makeup], now: Moment) -> List<Loss> {
  claim if old @is_valid() { @is_valid() }
  claim @keeps_members_seats(old self)
  claim every key: (Text, Int) {
    @bookings.row(key) == (old @bookings).row(key)
      or ((old @bookings).row(key) is none
        and @bookings.row(key) is some(booking)
        and makeups.has((key, booking)))
  }

  claim if succeeds {
    every (key, booking) in makeups {
      @bookings.row(key) == booking
        or (@sessions.row((booking.group_id, key.1)) is some(session)
          and @is_out_of_order_spec(key.0, key.1, session)
          and any loss in result { loss.key() == key and loss.is_makeup })
    }
  }

  var canceled = List<Loss>()
  for ((person_id, lesson), booking) in makeups {
    seat = booking.seat(lesson)
    if not @seats.has(seat) or @is_taken(seat) { panic("a seat waits for its makeup to be judged") }
    if @clash(person_id, lesson, @session(booking.group_id, lesson)) is none {
      @bookings.insert((person_id, lesson), booking)
    } else {
      @free_seat(seat, now)
      canceled.push(Loss { person_id, group_id: booking.group_id, lesson, is_makeup: true })
    }
  }

  canceled
}

fn State.has_moved_any_session(self, earlier: State) -> Bool {
  claim result == any key: (Text, Int) {
    earlier.sessions.row(key) is some(was)
      and @sessions.row(key) is some(it)
      and it.starts != was.starts
  }

  @sessions.all().keys().any(key => {
    earlier.sessions.get(key) is some(was)
      and @sessions.get(key) is some(it)
      and it.starts != was.starts
  })
}

// It's marked as a makeup, unless they were booked in a session in which they held a seat.
spec fn State.is_rightly_marked(self, loss: Loss) -> Bool {
  loss.is_makeup
    or (@bookings.row(loss.key()) is some(had)
      and @seats.row((had.group_id, loss.lesson, loss.person_id))?.has_holder_left == false)
}
