// What a closure or a postponement would do, for the teacher to confirm.
import fields
import time
import extra/data_table
import widgets/dialog
import ../../share/slots
import ../../src/previews { CanceledMakeup, Preview }
import ../../src/sessions { SessionLabel }

// The preview isn't live, so that it can't change unnoticed just before a press. If the server
// finds it out of date, this sends `on.outdated`.
pub view PreviewDialog(
  question: Str,
  accept: Str,
  preview: Preview,
  on.confirm: Text,
  on.outdated,
  on.close,
) {
  fn confirm() {
    await on.confirm(preview.digest) catch e {
      if e.code == "changed_elsewhere" { await on.outdated() }
      fail e
    }

    await on.close()
  }

  <dialog.Dialog class="preview" aria-label={question} on.close={on.close()}>
    <div class="stack">
      <h2>{question}</h2>
      <StartedList started={preview.started}/>
      <MovedTable moved={preview.moved}/>
      <CanceledList canceled={preview.canceled}/>
    </div>

    // The table is outside the form, so that none of its controls can confirm.
    <form on.submit={await confirm()}>
      <footer>
        <button type="button" on.click={on.close()}>"Cancel"</button>
        <button class="primary">{accept}</button>
      </footer>
    </form>
  </dialog.Dialog>
}

// A session from an earlier day never moves, so each of these is today's.
view StartedList(started: List<SessionLabel>) {
  if started.is_empty() { return }
  <div class="alert warning">
    <ul class="started">
      for session in started key "{session.group.id} {session.lesson}" {
        <li>
          "{session.group.name}'s lesson {session.lesson} started today, "
          "{session.slot.hours_text()}, and will be held again."
        </li>
      }
    </ul>
  </div>
}

view CanceledList(canceled: List<CanceledMakeup>) {
  if canceled.is_empty() {
    <h3>"No makeup is canceled"</h3>
  } else {
    <h3 class="warning">{canceled.size.with_noun("makeup is canceled", "makeups are canceled")}</h3>
    <ul class="canceled">
      for makeup in canceled key "{makeup.member.id} {makeup.lesson}" {
        <li>"{makeup.member.name}, lesson {makeup.lesson}"</li>
      }
    </ul>
  }
}

data MovedRow { id: Text, group: Text, lesson: Int, date: time.Date, hours: Text, room: Text }

MovedRow is fields.Fields

view MovedTable(moved: List<SessionLabel>) {
  live rows = moved.map(session => MovedRow {
    id: "{session.group.id} {session.lesson}",
    group: session.group.name,
    lesson: session.lesson,
    date: session.slot.date,
    hours: session.slot.hours_text(),
    room: session.slot.room,
  })

  live columns = [
    data_table.column("group", "Group"),
    data_table.column("lesson", "Lesson"),
    data_table.column("date", "New date"),
    data_table.column("hours", "Time", sortable: false),
    data_table.column("room", "Room"),
  ]
  live table = data_table.table(@rows, row => row.id, @columns)

  if moved.is_empty() {
    <h3>"No session moves"</h3>
  } else {
    <h3>{moved.size.with_noun("session moves", "sessions move")}</h3>
    <data_table.Table table={@table} label="Sessions that move">
      view cell(row, field) {
        match field {
          "date" => "{slots.day_text(row.date)}, {row.date.year}"
          else => "{@table.cell_text(row, field)}"
        }
      }
    </data_table.Table>
    if @table.page_count > 1 { <data_table.Footer table={@table}/> }
  }
}
