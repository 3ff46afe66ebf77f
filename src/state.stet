// What the server saves. Each member of a group holds a *seat* in each of its sessions, and a
// *booking* says which seat someone will sit in for a lesson. So attending as usual is a booking of
// one's own seat, a makeup is a booking of a seat in another group, and a seat with no booking is
// free. Someone whose own seat is taken may also borrow one in their own group.
part state/access
part state/attendance
part state/catching_up
part state/closed_days
part state/enrolment
part state/lost_slots
part state/makeups
part state/openings
part state/order
part state/planning
part state/rescheduling
part state/rights
part state/rules
part state/seating
part state/shutting_out
part state/time_away
part state/transitions
part state/validity

import calls
import time
import server/backend { Staff, User }
import server/jobs
import server/members
import server/private_rows { Private }
import server/saved_state
import server/store
import ../share/periods { Period }
import ../share/slots { Room, Slot }
import ./outbox
import ./quebec_time
import ./roles { Role }
import ./sessions { slot_of }

// A form shows the message that follows each `where`.
pub type UserName = Text
  where not it.is_blank() and it.char_count() <= 100, "Enter a name of up to 100 characters."

pub type GroupName = Text
  where not it.is_blank() and it.char_count() <= 40, "Enter a name of up to 40 characters."

// One of the page's six colors.
pub type Hue = Int where 1 <= it <= 6

pub data Group { name: GroupName, hue: Hue }

pub data Session { starts: Moment, ends: Moment, room: Room } where starts < ends

pub fn Session.has_started(self, now: Moment) -> Bool { @starts <= now }

pub fn Session.day(self) -> time.Date { quebec_time.local(@starts).date }

fn Session.is_coming_in(self, period: Period, now: Moment) -> Bool {
  not @has_started(now) and period.covers(@day())
}

pub fn Session.is_before_today(self, now: Moment) -> Bool {
  @has_started(now) and @day() != quebec_time.local(now).date
}

pub type Reason = Text
  where not it.is_blank() and it.char_count() <= 40, "Enter a reason of up to 40 characters."

// Days on which no group meets, by Quebec's calendar.
pub data Closure { first_day: time.Date, last_day: time.Date, reason: Reason }

pub fn Closure.period(self) -> Period { Period(@first_day, @last_day) }

// A group's id, and the date and start of a slot that it has lost.
pub type LostSlotKey = (Text, time.Date, time.TimeOfDay)

pub data LostSlot { end: time.TimeOfDay, room: Room }

// A group's id, a lesson, and the id of the seat's regular holder.
pub type SeatKey = (Text, Int, Text)

// If its holder leaves the group, a seat lasts for as long as a colleague has it booked.
pub data Seat { freed_at: Moment, has_holder_left: Bool = false }

pub data Booking { group_id: Text, holder_id: Text }

fn Booking.seat(self, lesson: Int) -> SeatKey { (@group_id, lesson, @holder_id) }

pub data BookingIndexes { seat: store.Index<SeatKey>, session: store.Index<(Text, Int)> }

pub BookingIndexes is store.Indexes<(Text, Int), Booking> {
  fn add_keys(edit self, key: (Text, Int), booking: Booking) {
    @seat.add_unique(booking.seat(key.1))  // No two people have the same seat.
    @session.add((booking.group_id, key.1))
  }
}

// The id of someone who is waiting for a chair, and its session's group and lesson.
pub type AlertKey = (Text, Text, Int)

pub data HeldAlertIndexes { due: store.Due }

pub HeldAlertIndexes is store.Indexes<AlertKey, Moment> {
  fn add_keys(edit self, _key: AlertKey, due: Moment) { @due.add(due) }
}

pub type State {
  // By user id. Show these to others, and not email addresses.
  pub names: store.Table<Text, UserName> = store.Table(),
  pub groups: store.Table<Text, Group> = store.Table(),  // by id
  pub sessions: store.Table<(Text, Int), Session> = store.Table(),  // by group and lesson
  pub regular_groups: store.Table<Text, Text> = store.Table(),  // a group's id, by user id
  pub closures: store.Table<Text, Closure> = store.Table(),  // by id
  pub notices: store.Table<(Text, Text), Private<Text>> = store.Table(),  // by user id and id

  // None overlaps another of its group's, or one of its sessions.
  pub lost_slots: store.Table<LostSlotKey, LostSlot> = store.Table(),

  // By user id and place in line.
  pub waiting_letters: store.Table<(Text, Int), outbox.Letter> = store.Table(),

  // When each person's group last changed, by user id.
  regrouped_at: store.Table<Text, Moment> = store.Table(),

  // These tell who is away, so they're private to this module.
  seats: store.Table<SeatKey, Seat> = store.Table(),
  // By user id and lesson, so nobody has two seats for one lesson.
  bookings: store.Table<(Text, Int), Booking, store.InMemory, BookingIndexes> = store.Table(),
  // When a free chair was last announced.
  alerted_at: store.Table<AlertKey, Moment> = store.Table(),
  // When an announcement that the hourly limit has held back is due.
  held_alerts: store.Table<AlertKey, Moment, store.InMemory, HeldAlertIndexes> = store.Table(),
}

pub State is store.Tables

pub fn State.group(self, id: Str) -> Group {
  @groups.get(id) else fail calls.not_found("That group no longer exists.")
}

pub fn State.session(self, group_id: Str, lesson: Int) -> Session {
  @sessions.get((group_id, lesson)) else fail calls.not_found("That session isn't on the schedule.")
}

pub fn State.lessons_of(self, group_id: Str) -> List<Int> {
  claim every lesson: Int { result.has(lesson) == @sessions.has((group_id, lesson)) }

  @sessions.all().under(group_id).keys().map(key => key.1)
}

pub fn State.members_of(self, group_id: Str) -> List<Text> {
  @regular_groups.all().keys().filter(id => @regular_groups.get(id) == group_id)
}

fn State.bookings_in(self, group_id: Str, lesson: Int) -> List<(Text, Int)> {
  claim every person_id: Text {
    if @bookings.row((person_id, lesson))?.group_id == group_id { result.has((person_id, lesson)) }
  }

  claim every key in result { key.1 == lesson and @bookings.row(key)?.group_id == group_id }

  @bookings.all_with_key(it => it.session, (group_id, lesson)).keys()
}

pub const database = saved_state.Database<State>.new()

// Users sign in with an email address that they've shown is theirs. Their session is in a cookie.
pub const store_options: saved_state.Options = saved_state.Options {
  members: members.Options {
    token_transport: :cookie,
    names: :confirmed_emails,
    // So that an admin who leaves can be removed by another. Any admin can then demote or disable
    // the rest, so say that in your README.
    top_role: Role.admin.rank(),
  },
}
