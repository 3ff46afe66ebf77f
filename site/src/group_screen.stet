// One group, where the teacher enters its sessions.
import editing { Draft }
import fields
import time
import extra/data_table
import widgets/dialog
import ../../share/slots
import ../../src/groups { GroupLabel }
import ../../src/sessions { SessionLabel }
import ./layout { Field, Shell }
import ./session_forms { AddSessionsDialog }

view GroupScreen(id: Text) at "/groups/{id}" in Shell {
  live group = await Server.groups.one(id)
  live schedule = await Server.sessions.of_group(id)
  var is_renaming = false
  var is_adding = false

  <title>{@group.name}</title>
  <header>
    <h1>{@group.name}</h1>
    <button class="ghost" on.click={@is_renaming = true}>"Rename"</button>
    <button class="primary" on.click={@is_adding = true}>"Add sessions"</button>
  </header>
  <SessionTable schedule={@schedule}/>
  if @is_renaming {
    <RenameDialog group={@group} on.close={@is_renaming = false}/>
  }
  if @is_adding {
    <AddSessionsDialog group={@group} latest={@schedule.last()} on.close={@is_adding = false}/>
  }
}

data SessionRow { lesson: Int, date: time.Date, hours: Text, room: Text }

SessionRow is fields.Fields

view SessionTable(schedule: List<SessionLabel>) {
  live rows = schedule.map(session => SessionRow {
    lesson: session.lesson,
    date: session.slot.date,
    hours: session.slot.hours_text(),
    room: session.slot.room,
  })

  live columns = [
    data_table.column("lesson", "Lesson"),
    data_table.column("date", "Date"),
    data_table.column("hours", "Time", sortable: false),
    data_table.column("room", "Room"),
  ]
  live table = data_table.table(@rows, row => "{row.lesson}", @columns)

  <data_table.Table table={@table} label="Sessions" empty="This group has no sessions yet.">
    view cell(row, field) {
      match field {
        "date" => "{slots.day_text(row.date)}"
        else => "{@table.cell_text(row, field)}"
      }
    }
  </data_table.Table>
  if @table.page_count > 1 { <data_table.Footer table={@table}/> }
}

view RenameDialog(group: GroupLabel, on.close) {
  var draft = Draft.of(group.name)

  <dialog.Dialog aria-label="Rename this group" on.close={on.close()}>
    <form
      edits={edit @draft}
      key={group.id}
      on.submit={
        await Server.groups.rename(group.id, form)
        on.close()
      }
    >
      <h2>"Rename this group"</h2>
      <Field label="Name" value={edit @draft} required/>
      <footer>
        <button type="button" on.click={on.close()}>"Cancel"</button>
        <button class="primary">"Save"</button>
      </footer>
    </form>
  </dialog.Dialog>
}
