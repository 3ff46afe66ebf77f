// One lesson, where its seat is given up, taken back, or exchanged for another.
import calls
import icons { Icon }
import widgets/dialog
import widgets/toasts
import ../../share/presses
import ../../src/account
import ../../src/seats
import ../../src/timetable { Plan, ReleasedSeat }
import ./layout { Shell }
import ./lesson_list { StatusBadge }
import ./makeup_choices { MakeupChoices }
import ./session_parts { SessionLine }

view LessonScreen(id: Text, lesson: Int) at "/people/{id}/lessons/{lesson}" in Shell {
  live theirs = await Server.timetable.of(id)
  live me = await Server.account.me()

  <title>"Lesson {lesson}"</title>
  <nav class="back">
    <Icon name={icons.arrow_left}/>
    if id == @me.id {
      <a href="/">"All my lessons"</a>
    } else {
      <a href="/people/{id}">"{@theirs.name}'s lessons"</a>
    }
  </nav>
  if @theirs.plans.first_where(it => it.lesson == lesson) is some(plan) {
    <div class="row"><h1>"Lesson {lesson}"</h1><StatusBadge plan={plan}/></div>
    if id != @me.id {
      <p class="alert">"You're acting for {@theirs.name}, and this is what they see."</p>
    }
    <div class="lesson">
      <div class="stack">
        if plan.status is :regular | :makeup { <SeatCard person_id={id} plan={plan}/> }
        if plan.released is some(seat) {
          <ReleasedCard person_id={id} seat={seat} has_makeup={plan.status is :makeup}/>
        } else if plan.status is :needs_makeup | :missed {
          <div class="card stack">
            <h2>"You missed your group's session"</h2>
            <p><SessionLine session={plan.session}/></p>
          </div>
        }
      </div>
      if not plan.is_settled { <MakeupChoices timetable={@theirs} plan={plan}/> }
    </div>
  } else {
    <h1>"Lesson {lesson} isn't on the schedule."</h1>
  }
}

view SeatCard(person_id: Str, plan: Plan) {
  live decision = calls.deciding_on(plan.session)

  fn cancel_makeup() {
    detail = "A colleague may then take the chair."
    if await dialog.confirm(
      "Cancel this makeup?",
      detail: detail,
      accept: "Cancel it",
      decline: "Keep it",
    ) {
      await Server.seats.give_up(person_id, @decision.seen, _press: presses.new_id())
    }
  }

  <div class="card stack tinted tint-{plan.session.group.hue}">
    <h2>
      if plan.status is :makeup { "Your makeup" } else { "Your regular seat" }
    </h2>
    <p><SessionLine session={plan.session}/></p>
    if plan.is_settled {
      <p class="muted">"If you weren't there, ask the teacher to mark you absent."</p>
    } else if plan.status is :makeup {
      <button on.click={await cancel_makeup()}>"Cancel this makeup"</button>
    } else {
      <p class="muted">
        "If you can't come, free it for a colleague."
        if not plan.is_borrowed { " You can take it back unless someone has taken it." }
      </p>
      <button
        on.click={await Server.seats.give_up(person_id, @decision.seen, _press: presses.new_id())}
      >
        "Give up my seat"
      </button>
    }
  </div>
}

view ReleasedCard(person_id: Str, seat: ReleasedSeat, has_makeup: Bool) {
  live decision = calls.deciding_on(seat.session)

  <div class="card stack released">
    <h2>"You're away from your group"</h2>
    <p><SessionLine session={seat.session}/></p>
    if seat.refusal is some(reason) {
      <p class="muted">{reason}</p>
    } else {
      <p class="muted">
        "Your seat is still free."
        if has_makeup { " Taking it back cancels your makeup." }
      </p>
      <button
        on.click={
          await Server.seats.take_back(person_id, @decision.seen, _press: presses.new_id())
          toasts.show("You have your seat back.", kind: :success)
        }
      >
        "Take my seat back"
      </button>
    }
  </div>
}
