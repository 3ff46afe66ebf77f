// The groups that follow the lessons.
import calls { Edit }
import unicode
import server/backend { Staff, Tx }
import ./state { Group, Hue, State }

pub type GroupName = state.GroupName

// A group as every screen names it.
pub data GroupLabel { key id: Text, name: GroupName, hue: Int }

pub fn label(db: State, id: Str) -> GroupLabel {
  group = db.group(id)
  GroupLabel { id, name: group.name, hue: group.hue }
}

export query one(_: Staff, db: State, id: Text) -> GroupLabel { label(db, id) }

export query list(_: Staff, db: State) -> List<GroupLabel> {
  db.groups.all().keys().map(id => label(db, id))
}

export mutation add(_: Staff, edit db: State, edit tx: Tx, name: GroupName) -> Text {
  id = tx.new_id()
  check_name_is_free(db, id, name)
  db.groups.insert(id, Group { name, hue: least_used_hue(db) })
  id
}

export mutation rename(_: Staff, edit db: State, id: Text, name: Edit<GroupName>) -> GroupName {
  var group = db.group(id)
  group.name = name.over(group.name)
  check_name_is_free(db, id, group.name)
  db.groups.put(id, group)
  group.name
}

fn check_name_is_free(db: State, id: Str, name: Str) {
  for row in db.groups.all() {
    if row.key() != id and unicode.name_key(row.value().name) == unicode.name_key(name) {
      fail calls.invalid("Another group already has that name.")
    }
  }
}

fn least_used_hue(db: State) -> Hue {
  groups = db.groups.all().values()
  hues: List<Hue> = [1, 2, 3, 4, 5, 6]
  hues.min_by(hue => groups.count(group => group.hue == hue)) else panic("there are six")
}
