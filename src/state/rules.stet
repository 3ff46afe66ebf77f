// The rules in NOTES.md. They run after every change, whichever mutation made it, and if one is
// broken, nothing is saved. `stet prove` also shows that no mutation can break a `keeps_rule`.
part of state

pub State is saved_state.Stored {
  keeps_members = true
  keeps_jobs = true
  staff_role = Role.teacher.rank()  // The lowest rank for an export that takes `Staff`.

  fn add_to_change(before: State, edit after: State, edit tx: saved_state.Tx) {
    after.drop_needless_alerts(before)
    after.announce_openings(edit tx, before)
  }

  fn rules(before: State, after: State, edit tx: saved_state.Tx) {
    // A new table won't compile until it's listed here, so that its rules aren't forgotten.
    State {
      names: _,
      groups: _,
      sessions: _,
      regular_groups: _,
      closures: _,
      notices: _,
      lost_slots: _,
      waiting_letters: _,
      regrouped_at: _,
      seats: _,
      bookings: _,
      alerted_at: _,
      held_alerts: _,
    } = after

    only_teachers_name_others(before, after, edit tx)
    only_readers_dismiss_notices(before, after, edit tx)
    only_teachers_change_program(before, after, edit tx)
    only_teachers_seat_others(before, after, edit tx)
    holders_cant_unseat_visitors(before, after, edit tx)
    taken_seats_arent_given(before, after, edit tx)
    borrowing_adds_no_chair(before, after, edit tx)
    own_seats_are_in_own_group(before, after, edit tx)
    new_chairs_are_for_members(before, after, edit tx)
    holders_start_out_seated(before, after, edit tx)
    members_keep_their_seats(before, after, edit tx)
    only_teachers_correct_lists(before, after, edit tx)
    earlier_days_never_move(before, after, edit tx)

    // Every mutation keeps the rows valid. `invariants` and the index of seats check that as it
    // runs, too.
    if not tx.skips_proof {
      proved require if before.is_valid() { after.is_valid() }
      proved require if before.are_closed_days_empty() { after.are_closed_days_empty() }
    }
  }

  // These also run on all the rows that a new release starts with.
  fn invariants(before: State, after: State, edit checks: saved_state.Checks) {
    State { sessions, closures, seats, bookings, .. } = after

    closed_days_empty = sessions.all_new_values(
      before.sessions,
      it => it.day(),
      day => not after.is_closed(day),
    )
      and closures.all_changes(before.closures, (_, _, changed) => {
        closure = changed else return true
        not sessions.all().values().any(session => closure.period().covers(session.day()))
      })

    checks.guard_rule("no session is on a closed day", closed_days_empty)

    groups_in_order = sessions.all_changes(before.sessions, (key, _, changed) => {
      session = changed else return true
      after.clash_in_group(key.0, key.1, session) is none
    })

    checks.guard_rule("a group's lessons are in order", groups_in_order)

    // Lessons can fall out of order by a new booking, or by a session that moves.
    lessons_in_order = bookings.all_changes(before.bookings, (key, _, _) => after.fits(key))
      and sessions.all_changes(before.sessions, (key, _, _) => after.fits_everyone(key.0, key.1))
    checks.guard_rule("everyone's lessons are in order", lessons_in_order)

    seats_exist = bookings.all_changes(before.bookings, (key, _, changed) => {
      booking = changed else return true
      seats.has(booking.seat(key.1))
    })
      and seats.all_changes(
        before.seats,
        (key, _, seat) => seat is not none or not after.is_taken(key),
      )
    checks.guard_rule("everyone who is booked has a seat", seats_exist)
  }
}

fn is_by_teacher(tx: saved_state.Tx) -> Bool { tx.role >= Role.teacher.rank() }

fn only_teachers_name_others(before: State, after: State, edit tx: saved_state.Tx) {
  only_own_name =
    after.names.all_changes(before.names, (member_id, _, _) => member_id == tx.user_id)
  tx.guard_rule("only a teacher can set someone else's name", only_own_name or is_by_teacher(tx))
}

fn only_readers_dismiss_notices(before: State, after: State, edit tx: saved_state.Tx) {
  only_own_notices =
    after.notices.all_old_rows(before.notices, notice => notice.owner == tx.user_id)
  tx.guard_rule("only its reader dismisses a notice", only_own_notices)
}

fn only_teachers_change_program(before: State, after: State, edit tx: saved_state.Tx) {
  is_same_program = after.groups.all_changes(before.groups, (_, _, _) => false)
    and after.sessions.all_changes(before.sessions, (_, _, _) => false)
    and after.regular_groups.all_changes(before.regular_groups, (_, _, _) => false)
    and after.closures.all_changes(before.closures, (_, _, _) => false)
    and after.lost_slots.all_changes(before.lost_slots, (_, _, _) => false)
    and after.seats.all_changes(before.seats, (_, old_seat, _) => old_seat is not none)
  kept = tx.keeps_rule("only a teacher changes the program", is_same_program or is_by_teacher(tx))
  proved require kept
}

fn only_teachers_seat_others(before: State, after: State, edit tx: saved_state.Tx) {
  only_own_bookings =
    after.bookings.all_changes(before.bookings, (key, _, _) => key.0 == tx.user_id)
  kept = tx.keeps_rule(
    "only a teacher changes where someone else sits",
    only_own_bookings or is_by_teacher(tx),
  )
  proved require kept
}

// A holder who is a teacher may still cancel the session, or change the colleague's group. So may
// they move sessions in a way that leaves the makeup out of order, or makes its list catch up.
fn holders_cant_unseat_visitors(before: State, after: State, edit tx: saved_state.Tx) {
  spares_visitors = after.bookings.all_changes(before.bookings, (key, ended, _) => {
    booking = ended else return true
    if booking.holder_id != tx.user_id or key.0 == tx.user_id { return true }
    session = after.sessions.get((booking.group_id, key.1)) else return true
    after.regular_groups.get(key.0) != before.regular_groups.get(key.0)
      or (after.has_moved_any_session(before) and after.is_out_of_order(key.0, key.1, session))
      or (before.has_begun(key.0, key.1, tx.now) and not session.has_started(tx.now))
  })

  kept = tx.keeps_rule("a seat's holder can't move a colleague out of it", spares_visitors)
  proved require kept
}

// With `only_teachers_seat_others` and `holders_cant_unseat_visitors`, this is why a seat's holder
// can't take it back from a colleague.
fn taken_seats_arent_given(before: State, after: State, edit tx: saved_state.Tx) {
  only_free_seats = after.bookings.all_changes(before.bookings, (key, _, changed) => {
    booking = changed else return true
    not before.is_taken(booking.seat(key.1))
  })

  kept = tx.keeps_rule("nobody gets a seat that someone has", only_free_seats)
  proved require kept
}

// A booking of one's own seat is left to `own_seats_are_in_own_group`.
fn borrowing_adds_no_chair(before: State, after: State, edit tx: saved_state.Tx) {
  only_lent_seats = after.bookings.all_changes(before.bookings, (key, _, changed) => {
    booking = changed else return true
    if booking.holder_id == key.0 { return true }
    before.seats.has(booking.seat(key.1))
      and after.regular_groups.get(key.0) is some(regular_id)
      and (regular_id != booking.group_id or after.is_lent((regular_id, key.1, key.0)))
  })

  kept = tx.keeps_rule(
    "a borrowed seat was already there, and in one's own group replaces a taken one",
    only_lent_seats,
  )
  proved require kept
}

// Someone who has since changed group can still be marked present in the seat that they had.
fn own_seats_are_in_own_group(before: State, after: State, edit tx: saved_state.Tx) {
  only_own_group = after.bookings.all_changes(before.bookings, (key, _, changed) => {
    booking = changed else return true
    booking.holder_id != key.0
      or after.regular_groups.get(key.0) == booking.group_id
      or (before.seats.has(booking.seat(key.1)) and after.has_begun(key.0, key.1, tx.now))
  })

  kept = tx.keeps_rule("a person's own seat is in their own group", only_own_group)
  proved require kept
}

fn new_chairs_are_for_members(before: State, after: State, edit tx: saved_state.Tx) {
  only_for_members = after.seats.all_changes(before.seats, (key, old_seat, _) => {
    if old_seat is not none { return true }
    after.regular_groups.get(key.2) == key.0
      and after.sessions.get((key.0, key.1)) is some(session)
      and tx.now < session.starts
  })

  kept =
    tx.keeps_rule("a session gains a chair only for a member, before it starts", only_for_members)
  proved require kept
}

// Otherwise the lessons could be kept in order by lending a seat that nobody gave up.
fn holders_start_out_seated(before: State, after: State, edit tx: saved_state.Tx) {
  seats_holders = after.seats.all_changes(before.seats, (key, old_seat, _) => {
    if old_seat is not none or after.is_taken(key) or after.bookings.has((key.2, key.1)) {
      return true
    }

    after.sessions.get((key.0, key.1)) is some(session)
      and after.is_too_late_for(key.2, key.1, session, tx.now)
  })

  kept = tx.keeps_rule("a new seat is free only if its holder can't use it", seats_holders)
  proved require kept
}

// A seat that's marked as a leaver's goes with its booking, so marking one counts too.
fn members_keep_their_seats(before: State, after: State, edit tx: saved_state.Tx) {
  spares_members = after.seats.all_changes(before.seats, (key, old_seat, seat) => {
    is_lost = old_seat?.has_holder_left == false and seat?.has_holder_left != false
    not is_lost
      or after.regular_groups.get(key.2) != key.0
      or not after.sessions.has((key.0, key.1))
  })

  kept = tx.keeps_rule("a member loses a seat only with its session", spares_members)
  proved require kept
}

fn only_teachers_correct_lists(before: State, after: State, edit tx: saved_state.Tx) {
  only_coming = after.bookings.all_changes(before.bookings, (key, _, _) => {
    not before.has_begun(key.0, key.1, tx.now) and not after.has_begun(key.0, key.1, tx.now)
  })

  kept = tx.keeps_rule(
    "only a teacher corrects a session that has started",
    only_coming or is_by_teacher(tx),
  )
  proved require kept
}

fn earlier_days_never_move(before: State, after: State, edit tx: saved_state.Tx) {
  spares_earlier_days = after.sessions.all_changes(before.sessions, (_, was, changed) => {
    changed is none or not (was is some(session) and session.is_before_today(tx.now))
  })

  kept = tx.keeps_rule("a session from an earlier day never moves", spares_earlier_days)
  proved require kept
}
