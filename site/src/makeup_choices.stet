// The sessions that a lesson can be made up in, on a line from the previous lesson to the next.
import calls
import icons { Icon }
import widgets/dialog
import widgets/toasts
import ../../share/presses
import ../../share/slots
import ../../src/seats
import ../../src/timetable { Choice, Plan, Timetable }
import ./session_parts { DateLeaf, SessionLine }

pub view MakeupChoices(timetable: Timetable, plan: Plan) {
  live booked = timetable.plans.filter(it => it.status is :regular | :makeup)
  live own_id = timetable.group?.id

  <div class="stack">
    <hgroup>
      <h2>
        if plan.choices.any(it => it.session.group.id == @own_id) {
          if plan.status is :makeup { "Or switch to another session" } else { "Take a free chair" }
        } else if plan.status is :makeup {
          "Or switch to another group"
        } else {
          "Make it up with another group"
        }
      </h2>
      <p>
        "These sessions keep your lessons in order."
        if plan.status is :regular | :makeup { " Taking a chair frees the one that you have now." }
      </p>
    </hgroup>
    <ol class="timeline">
      if @booked.last_where(it => it.lesson < plan.lesson) is some(previous) {
        <Limit side="After" plan={previous}/>
      }
      for choice in plan.choices key choice.session.group.id {
        <ChoiceRow
          person_id={timetable.person_id}
          choice={choice}
          is_own_group={choice.session.group.id == @own_id}
        />
      }
      if plan.choices.is_empty() { <li class="no-choice"><NoChoice plan={plan}/></li> }
      if @booked.first_where(it => it.lesson > plan.lesson) is some(next) {
        <Limit side="Before" plan={next}/>
      }
    </ol>
  </div>
}

view Limit(side: Str, plan: Plan) {
  <li class="limit">
    <strong>"{side} your lesson {plan.lesson}"</strong>
    " "
    <small><SessionLine session={plan.session}/></small>
  </li>
}

view ChoiceRow(person_id: Str, choice: Choice, is_own_group: Bool) {
  live session = choice.session
  live decision = calls.deciding_on(@session)
  live warning = "You could then no longer have {slots.lessons_text(choice.shuts_out)}."

  fn take_chair() {
    forgone = copy choice.shuts_out  // The choice may change while they read the question.
    if not forgone.is_empty() {
      question = "Take this chair with {@session.group.name}?"
      if not await dialog.confirm(
        question,
        detail: @warning,
        accept: "Take it anyway",
        decline: "Don't take it",
      ) {
        return
      }
    }

    await Server.seats.book_makeup(person_id, @decision.seen, forgone, _press: presses.new_id())
    toasts.show(
      if is_own_group { "The chair is yours." } else { "The makeup is booked." },
      kind: :success,
    )
  }

  <li class="choice tint-{@session.group.hue}">
    <div class="card tinted row">
      <DateLeaf session={@session}/>
      <div>
        <p>
          <SessionLine session={@session}/>
          if is_own_group { " " <span class="badge">"Your own group"</span> }
        </p>
        <p class="free-chairs success">
          <Icon name={icons.armchair}/>
          {choice.free_chairs.with_noun("free chair", "free chairs")}
        </p>
        if not choice.shuts_out.is_empty() {
          <p class="shuts-out warning"><Icon name={icons.triangle_alert}/>{@warning}</p>
        }
      </div>
      <button
        class="primary"
        aria-label="Take a chair with {@session.group.name}"
        on.click={await take_chair()}
      >
        "Take a chair"
      </button>
    </div>
  </li>
}

view NoChoice(plan: Plan) {
  <p>
    match plan.full_count {
      0 => "No other group has lesson {plan.lesson} at a time that would fit."
      1 => "One session would fit, but it has no free chair yet."
      else => "{plan.full_count} sessions would fit, but none has a free chair yet."
    }
    if plan.full_count > 0 {
      match plan.status {
        :needs_makeup => " You'll get an email if a colleague frees one."
        :regular => " Give up your seat, and you'll get an email if a colleague frees one."
        else => {}
      }
    }
  </p>
}
