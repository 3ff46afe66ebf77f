// Being away for several days, or coming after all, and what a press changed.
import ../../share/presses
import ../../share/slots
import ../../src/vacations { Change, Days, Outcome }
import ./layout { PeriodFields }
import ./session_parts { SessionLine }

type Press = away | back

pub view VacationForm(person_id: Str) {
  var outcome: Outcome? = none

  fn send(press: Press, days: Days) {
    @outcome = match press {
      :away => await Server.vacations.go_away(person_id, days, _press: presses.new_id())
      :back => await Server.vacations.come_back(person_id, days, _press: presses.new_id())
    }
  }

  <section class="vacation">
    <h2>"Away for a vacation?"</h2>

    // An earlier outcome would otherwise pass for that of a press that's refused.
    <form
      on.submit={
        @outcome = none
        await send(form)
      }
    >
      // Enter presses a form's first button, and mustn't choose between the two.
      <button hidden disabled>"Neither"</button>
      <PeriodFields/>
      <div class="row">
        <button name="press" value="away">"I'm away"</button>
        <button name="press" value="back">"I can come after all"</button>
      </div>
    </form>
    <div role="status">
      if @outcome is some(outcome) { <OutcomeReport outcome={outcome}/> }
    </div>
  </section>
}

view OutcomeReport(outcome: Outcome) {
  <div class="card stack">
    if outcome.changes.is_empty() {
      <h3>"Nothing changed"</h3>
    } else {
      <h3>"{outcome.changes.size.with_noun("lesson", "lessons")} changed"</h3>
      <ul class="list changes">
        for change in outcome.changes { <ChangeRow change={change}/> }
      </ul>
    }
    if not outcome.refusals.is_empty() {
      <h3 class="warning">"Couldn't be put back"</h3>
      <ul class="list refusals">
        for refusal in outcome.refusals key refusal.session.lesson {
          <li>
            <div>
              <strong>"Lesson {refusal.session.lesson}:"</strong>
              " "
              <SessionLine session={refusal.session}/>
              <small>{refusal.reason}</small>
            </div>
          </li>
        }
      </ul>
    }
  </div>
}

view ChangeRow(change: Change) {
  <li>
    <div>
      if change.joined is some(session) {
        <strong>"Back in lesson {change.lesson}:"</strong> " " <SessionLine session={session}/>
        if change.left is some(makeup) {
          <small>
            "The makeup with {makeup.group.name} on {slots.day_text(makeup.slot.date)} is canceled."
          </small>
        }
      } else if change.left is some(session) {
        <strong>"Gave up lesson {change.lesson}:"</strong> " " <SessionLine session={session}/>
      }
    </div>
  </li>
}
