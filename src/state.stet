// What the server saves, and the rules that it follows. Rows are held in memory, and each change is
// synced to a log on disk before the reply is sent.
part state/order
part state/planning

import calls
import server/members
import server/saved_state
import server/store
import ../share/slots { Room }
import ./roles { Role }

// A form shows the message that follows each `where`.
pub type UserName = Text
  where not it.is_blank() and it.char_count() <= 100, "Enter a name of up to 100 characters."

pub type GroupName = Text
  where not it.is_blank() and it.char_count() <= 40, "Enter a name of up to 40 characters."

// One of the page's six colors.
pub type Hue = Int where 1 <= it <= 6

pub data Group { name: GroupName, hue: Hue }

pub data Session { starts: Moment, ends: Moment, room: Room } where starts < ends

pub type State {
  // By user id. Show these to others, and not email addresses.
  pub names: store.Table<Text, UserName> = store.Table(),
  pub groups: store.Table<Text, Group> = store.Table(),             // by id
  pub sessions: store.Table<(Text, Int), Session> = store.Table(),  // by group and lesson
}

pub State is store.Tables

pub fn State.group(self, id: Str) -> Group {
  @groups.get(id) else fail calls.not_found("That group no longer exists.")
}

pub fn State.session(self, group_id: Str, lesson: Int) -> Session {
  @sessions.get((group_id, lesson)) else fail calls.not_found("That session isn't on the schedule.")
}

pub const database = saved_state.Database<State>.new()

// Users sign in with an email address that they've shown is theirs. Their session is in a cookie.
pub const store_options: saved_state.Options = saved_state.Options {
  members: members.Options {
    token_transport: :cookie,
    names: :confirmed_emails,
    // So that an admin who leaves can be removed by another. Any admin can then demote or disable
    // the rest, so say that in your README.
    top_role: Role.admin.rank(),
  },
}

pub State is saved_state.Stored {
  keeps_members = true
  keeps_jobs = true
  staff_role = Role.teacher.rank()  // The lowest rank for an export that takes `Staff`.

  // This runs after every change, whichever mutation, job or sign-up made it. If a rule is broken,
  // nothing is saved. `stet prove` shows that no mutation can break a `keeps_rule`.
  fn rules(before: State, after: State, edit tx: saved_state.Tx) {
    State { names, groups, sessions } = after
    is_teacher = tx.role >= Role.teacher.rank()

    only_own_name = names.all_changes(before.names, (member_id, _, _) => member_id == tx.user_id)
    tx.guard_rule("only a teacher can set someone else's name", only_own_name or is_teacher)

    is_same_program = groups.all_changes(before.groups, (_, _, _) => false)
      and sessions.all_changes(before.sessions, (_, _, _) => false)
    kept_program =
      tx.keeps_rule("only a teacher changes the program", is_same_program or is_teacher)
    proved require kept_program
  }

  // These run after every change too, and on all the rows that a new release starts with.
  fn invariants(before: State, after: State, edit checks: saved_state.Checks) {
    groups_in_order = after.sessions.all_changes(before.sessions, (key, _, changed) => {
      session = changed else return true
      after.clash_in_group(key.0, key.1, session) is none
    })

    checks.guard_rule("a group's lessons are in order", groups_in_order)
  }
}
