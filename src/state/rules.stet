// The rules in NOTES.md. They run after every change, whichever mutation made it, and if one is
// broken, nothing is saved. `stet prove` also shows that no mutation can break a `keeps_rule`.
part of state

pub State is saved_state.Stored {
  keeps_members = true
  keeps_jobs = true
  staff_role = Role.teacher.rank()  // The lowest rank for an export that takes `Staff`.

  fn add_to_change(before: State, edit after: State, edit tx: saved_state.Tx) {
    after.drop_needless_alerts(before)
    after.announce_openings(edit tx, before)
  }

  fn rules(before: State, after: State, edit tx: saved_state.Tx) {
    State {
      names,
      groups,
      sessions,
      regular_groups,
      closures,
      notices,
      lost_slots,
      waiting_letters: _,
      regrouped_at: _,
      seats,
      bookings,
      alerted_at: _,
      held_alerts: _,
    } = after

    is_teacher = tx.role >= Role.teacher.rank()

    only_own_name = names.all_changes(before.names, (member_id, _, _) => member_id == tx.user_id)
    tx.guard_rule("only a teacher can set someone else's name", only_own_name or is_teacher)

    only_own_notices = notices.all_old_rows(before.notices, notice => notice.owner == tx.user_id)
    tx.guard_rule("only its reader dismisses a notice", only_own_notices)

    is_same_program = groups.all_changes(before.groups, (_, _, _) => false)
      and sessions.all_changes(before.sessions, (_, _, _) => false)
      and regular_groups.all_changes(before.regular_groups, (_, _, _) => false)
      and closures.all_changes(before.closures, (_, _, _) => false)
      and lost_slots.all_changes(before.lost_slots, (_, _, _) => false)
      and seats.all_changes(before.seats, (_, old_seat, _) => old_seat is not none)
    kept_program =
      tx.keeps_rule("only a teacher changes the program", is_same_program or is_teacher)
    proved require kept_program

    only_own_bookings = bookings.all_changes(before.bookings, (key, _, _) => key.0 == tx.user_id)
    kept_own = tx.keeps_rule(
      "only a teacher changes where someone else sits",
      only_own_bookings or is_teacher,
    )
    proved require kept_own

    // A holder who is a teacher may still cancel the session, or change the colleague's group. So
    // may they move sessions in a way that leaves the makeup out of order, or makes its list catch
    // up.
    spares_visitors = bookings.all_changes(before.bookings, (key, ended, _) => {
      booking = ended else return true
      if booking.holder_id != tx.user_id or key.0 == tx.user_id { return true }
      session = sessions.get((booking.group_id, key.1)) else return true
      regular_groups.get(key.0) != before.regular_groups.get(key.0)
        or (after.has_moved_any_session(before) and after.is_out_of_order(key.0, key.1, session))
        or (before.has_begun(key.0, key.1, tx.now) and not session.has_started(tx.now))
    })

    kept_visitors =
      tx.keeps_rule("a seat's holder can't move a colleague out of it", spares_visitors)
    proved require kept_visitors

    // With the two rules above, this is why a seat's holder can't take it back from a colleague.
    only_free_seats = bookings.all_changes(before.bookings, (key, _, changed) => {
      booking = changed else return true
      not before.is_taken(booking.seat(key.1))
    })

    kept_seats = tx.keeps_rule("nobody gets a seat that someone has", only_free_seats)
    proved require kept_seats

    only_lent_seats = bookings.all_changes(before.bookings, (key, _, changed) => {
      booking = changed else return true
      if booking.holder_id == key.0 { return true }  // The next rule covers these.
      before.seats.has(booking.seat(key.1))
        and regular_groups.get(key.0) is some(regular_id)
        and (regular_id != booking.group_id or after.is_lent((regular_id, key.1, key.0)))
    })

    kept_chairs = tx.keeps_rule(
      "a borrowed seat was already there, and in one's own group replaces a taken one",
      only_lent_seats,
    )
    proved require kept_chairs

    // Someone who has since changed group can still be marked present in the seat that they had.
    only_own_group = bookings.all_changes(before.bookings, (key, _, changed) => {
      booking = changed else return true
      booking.holder_id != key.0
        or regular_groups.get(key.0) == booking.group_id
        or (before.seats.has(booking.seat(key.1)) and after.has_begun(key.0, key.1, tx.now))
    })

    kept_group = tx.keeps_rule("a person's own seat is in their own group", only_own_group)
    proved require kept_group

    only_for_members = seats.all_changes(before.seats, (key, old_seat, _) => {
      if old_seat is not none { return true }
      regular_groups.get(key.2) == key.0
        and sessions.get((key.0, key.1)) is some(session)
        and tx.now < session.starts
    })

    kept_room =
      tx.keeps_rule("a session gains a chair only for a member, before it starts", only_for_members)
    proved require kept_room

    // Otherwise the lessons could be kept in order by lending a seat that nobody gave up.
    seats_holders = seats.all_changes(before.seats, (key, old_seat, _) => {
      if old_seat is not none or after.is_taken(key) or bookings.has((key.2, key.1)) { return true }
      sessions.get((key.0, key.1)) is some(session)
        and after.is_too_late_for(key.2, key.1, session, tx.now)
    })

    kept_seated = tx.keeps_rule("a new seat is free only if its holder can't use it", seats_holders)
    proved require kept_seated

    // A seat that's marked as a leaver's goes with its booking, so marking one counts too.
    spares_members = seats.all_changes(before.seats, (key, old_seat, seat) => {
      is_lost = old_seat?.has_holder_left == false and seat?.has_holder_left != false
      not is_lost or regular_groups.get(key.2) != key.0 or not sessions.has((key.0, key.1))
    })

    kept_holders = tx.keeps_rule("a member loses a seat only with its session", spares_members)
    proved require kept_holders

    only_coming = bookings.all_changes(before.bookings, (key, _, _) => {
      not before.has_begun(key.0, key.1, tx.now) and not after.has_begun(key.0, key.1, tx.now)
    })

    kept_past =
      tx.keeps_rule("only a teacher corrects a session that has started", only_coming or is_teacher)
    proved require kept_past

    spares_earlier_days = sessions.all_changes(before.sessions, (_, was, changed) => {
      changed is none or not (was is some(session) and session.is_before_today(tx.now))
    })

    kept_days = tx.keeps_rule("a session from an earlier day never moves", spares_earlier_days)
    proved require kept_days

    // Every mutation keeps the rows valid. `invariants` and the index of seats check that as it
    // runs, too.
    if not tx.skips_proof {
      proved require if before.is_valid() { after.is_valid() }
      proved require if before.are_closed_days_empty() { after.are_closed_days_empty() }
    }
  }

  // These also run on all the rows that a new release starts with.
  fn invariants(before: State, after: State, edit checks: saved_state.Checks) {
    State { sessions, closures, seats, bookings, .. } = after

    closed_days_empty = sessions.all_new_values(
      before.sessions,
      it => it.day(),
      day => not after.is_closed(day),
    )
      and closures.all_changes(before.closures, (_, _, changed) => {
        closure = changed else return true
        not sessions.all().values().any(session => closure.period().covers(session.day()))
      })

    checks.guard_rule("no session is on a closed day", closed_days_empty)

    groups_in_order = sessions.all_changes(before.sessions, (key, _, changed) => {
      session = changed else return true
      after.clash_in_group(key.0, key.1, session) is none
    })

    checks.guard_rule("a group's lessons are in order", groups_in_order)

    // Lessons can fall out of order by a new booking, or by a session that moves.
    lessons_in_order = bookings.all_changes(before.bookings, (key, _, _) => after.fits(key))
      and sessions.all_changes(before.sessions, (key, _, _) => after.fits_everyone(key.0, key.1))
    checks.guard_rule("everyone's lessons are in order", lessons_in_order)

    seats_exist = bookings.all_changes(before.bookings, (key, _, changed) => {
      booking = changed else return true
      seats.has(booking.seat(key.1))
    })
      and seats.all_changes(
        before.seats,
        (key, _, seat) => seat is not none or not after.is_taken(key),
      )
    checks.guard_rule("everyone who is booked has a seat", seats_exist)
  }
}
