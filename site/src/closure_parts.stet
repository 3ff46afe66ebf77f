// Closed days: the form that enters them, and the list that shows them.
import icons { Icon }
import widgets/dialog
import ../../share/periods { Period }
import ../../share/presses
import ../../src/closures { Closing, ClosureLabel }
import ../../src/previews { Preview }
import ./layout { Field, PeriodFields }
import ./preview_dialog { PreviewDialog }

pub view CloseDaysDialog(on.close) {
  var proposal: (Closing, Preview)? = none

  fn propose(closing: Closing) {
    preview = await Server.closures.preview(closing)
    @proposal = (closing, preview)
  }

  <dialog.Dialog aria-label="New closure" on.close={on.close()}>
    <form on.submit={await propose(form)}>
      <h2>"New closure"</h2>
      <p class="muted">"Every group's lessons slide past these days. You'll see how first."</p>
      <PeriodFields/>
      <Field label="Reason" name="reason" required autocomplete="off"/>
      <footer>
        <button type="button" on.click={on.close()}>"Cancel"</button>
        <button class="primary">"Preview"</button>
      </footer>
    </form>
  </dialog.Dialog>
  if @proposal is some((closing, preview)) {
    days = Period(closing.first_day, closing.last_day).text()
    <PreviewDialog
      question="Close {days} ({closing.reason})?"
      accept="Close these days"
      preview={preview}
      on.confirm={
        _ = await Server.closures.add(closing, value, _press: presses.new_id())
        await on.close()
      }
      on.outdated={await propose(closing)}
      on.close={@proposal = none}
    />
  }
}

pub view ClosureList(closures: List<ClosureLabel>, can_remove: Bool = false) {
  if not closures.is_empty() {
    <section>
      <h2>"Closed days"</h2>
      <ul class="list closures">
        for closure in closures { <ClosureRow closure={closure} can_remove={can_remove}/> }
      </ul>
    </section>
  }
}

view ClosureRow(closure: ClosureLabel, can_remove: Bool) {
  live days = Period(closure.first_day, closure.last_day).text()

  fn remove() {
    question = "Remove the closure of {@days}?"
    if await dialog.confirm(question, detail: "No session moves back.", accept: "Remove it") {
      await Server.closures.remove(closure.id)
    }
  }

  <li>
    <Icon name={icons.calendar_off}/>
    <div><strong>{closure.reason}</strong><small>{@days}</small></div>
    if can_remove {
      <button
        class="ghost small"
        aria-label="Remove {closure.reason}, {@days}"
        on.click={await remove()}
      >
        "Remove"
      </button>
    }
  </li>
}
