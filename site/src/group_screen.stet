// One group, where the teacher enters its sessions.
import avatar { Avatar }
import editing { Draft }
import fields
import router
import time
import extra/data_table
import widgets/dialog
import ../../share/presses
import ../../share/slots
import ../../src/groups { GroupLabel, Member }
import ../../src/sessions { SessionLabel }
import ./layout { Field, Shell }
import ./session_forms { AddSessionsDialog }

view GroupScreen(id: Text) at "/groups/{id}" in Shell {
  live group = await Server.groups.one(id)
  live schedule = await Server.sessions.of_group(id)
  live present_year = await Server.sessions.present_year()
  var is_renaming = false
  var is_adding = false

  <title>{@group.label.name}</title>
  <header>
    <h1>{@group.label.name}</h1>
    if @schedule.is_empty() and @group.members.is_empty() {
      <button
        class="ghost"
        on.click={
          await Server.groups.delete(id)
          router.replace("/groups")
        }
      >
        "Delete group"
      </button>
    }
    <button class="ghost" on.click={@is_renaming = true}>"Rename"</button>
    <button class="primary" on.click={@is_adding = true}>"Add sessions"</button>
  </header>
  <div class="columns">
    <section class="wide">
      <h2>"Sessions"</h2>
      <SessionTable group_id={id} schedule={@schedule} present_year={@present_year}/>
    </section>
    <MemberList members={@group.members}/>
  </div>
  if @is_renaming {
    <RenameDialog group={@group.label} on.close={@is_renaming = false}/>
  }
  if @is_adding {
    <AddSessionsDialog
      group={@group.label}
      latest={@schedule.last()}
      on.close={@is_adding = false}
    />
  }
}

view MemberList(members: List<Member>) {
  <section>
    <header>
      <h2>"Members"</h2>
      <a href="/people">"Choose members"</a>
    </header>
    if members.is_empty() { <p class="empty">"Nobody is in this group yet."</p> }
    <ul class="list members">
      for member in members {
        <li>
          <Avatar name={member.name}/>
          <div><a href="/people/{member.id}">{member.name}</a></div>
        </li>
      }
    </ul>
  </section>
}

data SessionRow { lesson: Int, date: time.Date, hours: Text, room: Text }

SessionRow is fields.Fields

view SessionTable(group_id: Str, schedule: List<SessionLabel>, present_year: Int) {
  live rows = schedule.map(session => SessionRow {
    lesson: session.lesson,
    date: session.slot.date,
    hours: session.slot.hours_text(),
    room: session.slot.room,
  })

  live columns = [
    data_table.column("lesson", "Lesson", width: 120),
    data_table.column("date", "Date"),
    data_table.column("hours", "Time", sortable: false),
    data_table.column("room", "Room"),
  ]
  live table = data_table.table(@rows, row => "{row.lesson}", @columns)

  <data_table.Table table={@table} label="Sessions" empty="This group has no sessions yet.">
    view cell(row, field) {
      match field {
        "lesson" => <a class="row-link" href="/groups/{group_id}/lessons/{row.lesson}">
          "Lesson {row.lesson}"
        </a>
        "date" if row.date.year == present_year => "{slots.day_text(row.date)}"
        "date" => "{slots.day_text(row.date)}, {row.date.year}"
        else => "{@table.cell_text(row, field)}"
      }
    }
  </data_table.Table>
  if @table.page_count > 1 { <data_table.Footer table={@table}/> }
}

view RenameDialog(group: GroupLabel, on.close) {
  var draft = Draft.of(group.name)

  <dialog.Dialog aria-label="Rename this group" on.close={on.close()}>
    <form
      edits={edit @draft}
      key={group.id}
      on.submit={
        await Server.groups.rename(group.id, form, _press: presses.new_id())
        on.close()
      }
    >
      <h2>"Rename this group"</h2>
      <Field label="Name" value={edit @draft} required/>
      <footer>
        <button type="button" on.click={on.close()}>"Cancel"</button>
        <button class="primary">"Save"</button>
      </footer>
    </form>
  </dialog.Dialog>
}
