// The groups that follow the lessons.
import calls { Edit }
import text_search
import unicode
import server/backend { Staff, Tx }
import ../share/presses { PressId }
import ./account
import ./state { Group, Hue, State }

pub type GroupName = state.GroupName

// A group as every screen names it.
pub data GroupLabel { key id: Text, name: GroupName, hue: Int }

pub fn label(db: State, id: Str) -> GroupLabel {
  group = db.group(id)
  GroupLabel { id, name: group.name, hue: group.hue }
}

pub fn of_person(db: State, person_id: Str) -> GroupLabel? {
  label(db, try db.regular_groups.get(person_id))
}

pub data Member { key id: Text, name: Text }
pub data GroupDetails { label: GroupLabel, members: List<Member>, session_count: Int }

fn details(db: State, id: Str) -> GroupDetails {
  GroupDetails {
    label: label(db, id),
    members: db.members_of(id)
      .map(person_id => member(db, person_id))
      .sorted_by(it => it.sort_key()),
    session_count: db.sessions.count_under(id),
  }
}

pub fn member(db: State, id: Str) -> Member { Member { id, name: account.name_of(db, id) } }

// Ignores case and accents, so that Émile comes before Fatima.
pub fn Member.sort_key(self) -> Text { text_search.fold(@name) }

export query one(_: Staff, db: State, id: Text) -> GroupDetails { details(db, id) }

export query list(_: Staff, db: State) -> List<GroupDetails> {
  db.groups.all().keys().map(id => details(db, id))
}

export mutation add(
  _: Staff,
  edit db: State,
  edit tx: Tx,
  name: GroupName,
  _press: PressId = none,
) -> Text {
  id = tx.new_id()
  check_name_is_free(db, id, name)
  db.groups.insert(id, Group { name, hue: least_used_hue(db) })
  id
}

export mutation rename(
  _: Staff,
  edit db: State,
  id: Text,
  name: Edit<GroupName>,
  _press: PressId = none,
) -> GroupName {
  var group = db.group(id)
  group.name = name.over(group.name)
  check_name_is_free(db, id, group.name)
  db.groups.put(id, group)
  group.name
}

export mutation delete(_: Staff, edit db: State, id: Text) {
  if db.sessions.count_under(id) > 0 or not db.members_of(id).is_empty() {
    fail calls.invalid("A group can't be deleted while it has members or sessions.")
  }

  db.groups.remove(id)
  _ = db.lost_slots.remove_range(:under(id))
}

fn check_name_is_free(db: State, id: Str, name: Str) {
  for row in db.groups.all() {
    if row.key() != id and unicode.name_key(row.value().name) == unicode.name_key(name) {
      fail calls.invalid("Another group already has that name.")
    }
  }
}

fn least_used_hue(db: State) -> Hue {
  groups = db.groups.all().values()
  hues: List<Hue> = [1, 2, 3, 4, 5, 6]
  hues.min_by(hue => groups.count(group => group.hue == hue)) else panic("there are six")
}
