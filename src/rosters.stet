// Each session's actual list, which only teachers see.
import calls { Seen }
import server/backend { Now, Staff, Tx, User }
import ../share/presses { PressId }
import ./account
import ./groups { GroupLabel, Member }
import ./seat_changes
import ./sessions { SessionLabel }
import ./state { SeatUse, State }

// Sitting in someone else's seat. `seat_of` is none if its holder has left the group.
pub data Visit { is_makeup: Bool, regular_group: GroupLabel?, seat_of: Text? }

pub data Attendee { member: Member, visit: Visit? }
pub data Absentee { member: Member, makeup: SessionLabel?, is_seat_free: Bool }

pub data Roster {
  session: SessionLabel,
  has_started: Bool,
  is_before_today: Bool,
  attending: List<Attendee> = [],
  away: List<Absentee> = [],
  makeup_count: Int,
  free_chairs: Int,
}

// It has everyone who is booked in its session, once and by their own name, and nobody else. The
// same goes for those who are away.
pub spec fn is_accurate(db: State, list: Roster) -> Bool {
  (group_id, lesson) = (list.session.group.id, list.session.lesson)
  every id: Text {
    list.attending.count(it => it.member.id == id) == Int(db.is_booked_in(id, group_id, lesson))
      and list.away.count(it => it.member.id == id) == Int(db.is_away_from(id, group_id, lesson))
  }
    and every it in list.attending { has_own_name(db, it.member) }
    and every it in list.away { has_own_name(db, it.member) }
}

spec fn has_own_name(db: State, member: Member) -> Bool {
  if db.names.row(member.id) is some(name) { member.name == name }
}

export query one(staff: Staff, now: Now, db: State, group_id: Text, lesson: Int) -> Roster {
  claim if succeeds {
    result.session.group.id == group_id and result.session.lesson == lesson
  }

  claim if succeeds and db.is_valid() { is_accurate(db, result) }

  roster(db, staff, group_id, lesson, now)
}

pub fn roster(db: State, staff: Staff, group_id: Str, lesson: Int, now: Moment) -> Roster {
  claim if succeeds {
    result.session.group.id == group_id and result.session.lesson == lesson
  }

  claim if succeeds and db.is_valid() { is_accurate(db, result) }

  seats = db.seats_in(staff, group_id, lesson)
  var list = Roster {
    session: sessions.label(db, group_id, lesson),
    has_started: db.session(group_id, lesson).has_started(now),
    is_before_today: db.session(group_id, lesson).is_before_today(now),
    makeup_count: seats.count(seat => seat.is_makeup),
    free_chairs: seats.count(seat => seat.occupant_id is none),
  }

  for done, seat in seats {
    invariant every id: Text {
      list.attending.count(it => it.member.id == id)
        == seats[..done].count(it => it.occupant_id == id)
    }

    invariant every id: Text {
      list.away.count(it => it.member.id == id) == seats[..done].count(it => it.absentee_id() == id)
    }

    invariant every it in list.attending { has_own_name(db, it.member) }
    invariant every it in list.away { has_own_name(db, it.member) }

    if seat.occupant_id is some(id) { list.attending.push(attendee(db, id, seat)) }
    if seat.absentee_id() is not none { list.away.push(absentee(db, staff, lesson, seat)) }
  }

  list.attending.sort_by(it => it.member.sort_key())
  list.away.sort_by(it => it.member.sort_key())
  list
}

fn attendee(db: State, id: Str, seat: SeatUse) -> Attendee {
  member = groups.member(db, id)
  if id == seat.holder_id { return Attendee { member, visit: none } }
  seat_of: Text? = if seat.has_holder_left { none } else { account.name_of(db, seat.holder_id) }
  visit = Visit { is_makeup: seat.is_makeup, regular_group: groups.of_person(db, id), seat_of }
  Attendee { member, visit }
}

fn absentee(db: State, staff: Staff, lesson: Int, seat: SeatUse) -> Absentee {
  place = db.place(db.learner(User.of_staff(staff), seat.holder_id), lesson)
  Absentee {
    member: groups.member(db, seat.holder_id),
    makeup: place.map(it => sessions.label(db, it.group_id, lesson)),
    is_seat_free: seat.occupant_id is none,
  }
}

export mutation mark_absent(
  staff: Staff,
  edit db: State,
  edit tx: Tx,
  person_id: Text,
  seen: Seen<SessionLabel>,
  _press: PressId = none,
) {
  seat_changes.make(edit db, edit tx, User.of_staff(staff), person_id, seen, :mark_absent(staff))
}

export mutation mark_present(
  staff: Staff,
  edit db: State,
  edit tx: Tx,
  person_id: Text,
  seen: Seen<SessionLabel>,
  _press: PressId = none,
) {
  seat_changes.make(edit db, edit tx, User.of_staff(staff), person_id, seen, :mark_present(staff))
}
