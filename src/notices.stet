// Tells employees what a teacher has changed, so that nobody turns up at the wrong time.
import server/backend { Staff, Tx, User }
import server/private_rows { Private }
import ./outbox
import ./state { State }

pub data Notice { key id: Text, text: Text }

// Shows `text` on the person's first screen until they dismiss it, and mails it to them.
pub fn tell(edit db: State, edit tx: Tx, person_id: Str, text: Str) {
  if person_id == tx.user_id { return }
  db.notices.insert((person_id, tx.new_id()), Private(person_id, Text(text)))
  outbox.send(edit db, edit tx, person_id, "A change to your French lessons", text)
}

pub table ListDeed | words: Str {
  taken_off        | "taken you off"
  put_on           | "put you on"
}

// `lessons` is as in "lesson 3 with Oak on Mon, Mar 15", and may name several.
pub fn tell_of_list(edit db: State, edit tx: Tx, person_id: Str, deed: ListDeed, lessons: Str) {
  tell(edit db, edit tx, person_id, "The teacher has {deed.words} the list for {lessons}.")
}

// Tells the group's members, and whoever has a makeup with it for one of these lessons.
pub fn tell_group(
  edit db: State,
  edit tx: Tx,
  staff: Staff,
  group_id: Str,
  lessons: [Int],
  text: Str,
) {
  seats = lessons.flat_map(lesson => db.seats_in(staff, group_id, lesson))
  people = Set.of(db.members_of(group_id) + seats.filter_map(seat => seat.occupant_id))
  for id in people { tell(edit db, edit tx, id, text) }
}

export query mine(user: User, db: State) -> List<Notice> {
  rows = db.notices.all().under(user.id).to_list()
  rows.filter_map(((key, stored)) => some(Notice { id: key.1, text: try state.own(user, stored) }))
}

export mutation dismiss(user: User, edit db: State, id: Text) { db.notices.remove((user.id, id)) }
