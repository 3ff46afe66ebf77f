// The forms in which the teacher enters sessions, and changes them.
import calls
import editing { Draft }
import icons { Icon }
import router
import widgets/dialog
import widgets/menus
import ../../share/presses
import ../../share/slots
import ../../src/groups { GroupLabel }
import ../../src/previews { Preview }
import ../../src/sessions { SessionLabel }
import ./layout { Field }
import ./preview_dialog { PreviewDialog }

// The form starts from a week after the group's `latest` session.
pub view AddSessionsDialog(group: GroupLabel, latest: SessionLabel?, on.close) {
  live next_lesson = (latest?.lesson else 0) + 1
  live next_date = if latest is some(session) { session.slot.date.plus_days(7) } else { none }

  <dialog.Dialog aria-label="New sessions" on.close={on.close()}>
    <form
      on.submit={
        // allow(unchecked-edit): The latest session is only a suggestion, and isn't replaced.
        await Server.sessions.add(group.id, form, _press: presses.new_id())
        on.close()
      }
    >
      <h2>"New sessions for {group.name}"</h2>
      <div class="fields">
        <Field
          label="First lesson"
          name="first_lesson"
          type="number"
          value={@next_lesson}
          required
        />
        <Field label="Last lesson" name="last_lesson" type="number" placeholder="Just the one"/>
      </div>
      <div class="fields">
        <Field label="First date" name="date" type="date" value={@next_date} required/>
        <Field label="Room" name="room" value={latest?.slot.room}/>
      </div>
      <div class="fields">
        <Field label="Starts" name="start" type="time" value={latest?.slot.start} required/>
        <Field label="Ends" name="end" type="time" value={latest?.slot.end} required/>
      </div>
      <fieldset>
        <legend>"The group meets on that day each week, and also on"</legend>
        <div class="weekdays">
          for i, name in slots.weekday_names key i {
            <label><input type="checkbox" name="also_on" value="{i + 1}"/> {name}</label>
          }
        </div>
      </fieldset>
      <footer>
        <button type="button" on.click={on.close()}>"Cancel"</button>
        <button class="primary">"Add to the schedule"</button>
      </footer>
    </form>
  </dialog.Dialog>
}

pub view SessionMenu(session: SessionLabel, has_started: Bool, is_before_today: Bool) {
  live decision = calls.deciding_on(session)
  var is_editing = false
  var postponement: Preview? = none

  fn preview_postponing() {
    @postponement = await Server.sessions.preview_postponing(session.group.id, session.lesson)
  }

  fn cancel() {
    if not await confirm_canceling("Cancel this session?") { return }
    await Server.sessions.cancel(@decision.seen, _press: presses.new_id())
    router.replace("/groups/{session.group.id}")
  }

  fn cancel_from_here() {
    if not await confirm_canceling("Cancel this session, and all the group's later ones?") {
      return
    }

    await Server.sessions.cancel_from(@decision.seen, _press: presses.new_id())
    router.replace("/groups/{session.group.id}")
  }

  <menus.Menu>
    view label() { "Change" <Icon name={icons.chevron_down}/> }
    if not has_started {
      <menus.MenuItem on.click={@is_editing = true}>"Edit time or room"</menus.MenuItem>
    }
    if not is_before_today {
      <menus.MenuItem on.click={await preview_postponing()}>"Postpone this session"</menus.MenuItem>
    }
    <menus.MenuItem on.click={await cancel()}>"Cancel session"</menus.MenuItem>
    if not has_started {
      <menus.MenuItem on.click={await cancel_from_here()}>
        "Cancel this and later sessions"
      </menus.MenuItem>
    }
  </menus.Menu>
  if @is_editing {
    <EditSessionDialog session={session} on.close={@is_editing = false}/>
  }
  if @postponement is some(preview) {
    <PreviewDialog
      question="Postpone lesson {session.lesson} with {session.group.name}?"
      accept="Postpone"
      preview={preview}
      on.confirm={await Server.sessions.postpone(@decision.seen, value, _press: presses.new_id())}
      on.outdated={await preview_postponing()}
      on.close={@postponement = none}
    />
  }
}

fn confirm_canceling(question: Str) -> Bool {
  detail =
    "A canceled session's list is erased, and anyone who had a makeup in it will need another."
  await dialog.confirm(
    question,
    detail: detail,
    accept: "Yes, cancel",
    decline: "No",
    is_destructive: true,
  )
}

view EditSessionDialog(session: SessionLabel, on.close) {
  var draft = Draft.of(session.slot)

  <dialog.Dialog aria-label="Edit this session" on.close={on.close()}>
    <form
      edits={edit @draft}
      key="{session.group.id} {session.lesson}"
      on.submit={
        await Server.sessions.change(
          session.group.id,
          session.lesson,
          form,
          _press: presses.new_id(),
        )
        on.close()
      }
    >
      <h2>"Edit this session"</h2>
      <div class="fields">
        <Field label="Date" type="date" value={edit @draft.date} required/>
        <Field label="Room" value={edit @draft.room}/>
      </div>
      <div class="fields">
        <Field label="Starts" type="time" value={edit @draft.start} required/>
        <Field label="Ends" type="time" value={edit @draft.end} required/>
      </div>
      <footer>
        <button type="button" on.click={on.close()}>"Cancel"</button>
        <button class="primary">"Save"</button>
      </footer>
    </form>
  </dialog.Dialog>
}
