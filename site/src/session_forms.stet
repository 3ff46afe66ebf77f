// The forms in which the teacher enters sessions.
import widgets/dialog
import ../../share/slots
import ../../src/groups { GroupLabel }
import ../../src/sessions { SessionLabel }
import ./layout { Field }

// The form starts from a week after the group's `latest` session.
pub view AddSessionsDialog(group: GroupLabel, latest: SessionLabel?, on.close) {
  live next_lesson = (latest?.lesson else 0) + 1
  live next_date = if latest is some(session) { session.slot.date.plus_days(7) } else { none }

  <dialog.Dialog aria-label="New sessions" on.close={on.close()}>
    <form
      on.submit={
        // allow(unchecked-edit): The latest session is only a suggestion, and isn't replaced.
        await Server.sessions.add(group.id, form)
        on.close()
      }
    >
      <h2>"New sessions for {group.name}"</h2>
      <div class="fields">
        <Field
          label="First lesson"
          name="first_lesson"
          type="number"
          value={@next_lesson}
          required
        />
        <Field label="Last lesson" name="last_lesson" type="number" placeholder="Just the one"/>
      </div>
      <div class="fields">
        <Field label="First date" name="date" type="date" value={@next_date} required/>
        <Field label="Room" name="room" value={latest?.slot.room}/>
      </div>
      <div class="fields">
        <Field label="Starts" name="start" type="time" value={latest?.slot.start} required/>
        <Field label="Ends" name="end" type="time" value={latest?.slot.end} required/>
      </div>
      <fieldset>
        <legend>"The group meets on that day each week, and also on"</legend>
        <div class="weekdays">
          for i, name in slots.weekday_names key i {
            <label><input type="checkbox" name="also_on" value="{i + 1}"/> {name}</label>
          }
        </div>
      </fieldset>
      <footer>
        <button type="button" on.click={on.close()}>"Cancel"</button>
        <button class="primary">"Add to the schedule"</button>
      </footer>
    </form>
  </dialog.Dialog>
}
