// Someone's lessons: the next one, the closed days, the form for a vacation, all that are to come,
// and those that are over.
import ../../src/timetable { Plan, Timetable }
import ./closure_parts { ClosureList }
import ./session_parts { DateLeaf, SessionLine }
import ./vacation_form { VacationForm }

pub view LessonList(timetable: Timetable) {
  live coming = timetable.plans.filter(plan => not plan.is_past)
  live past = timetable.plans.filter(plan => plan.is_past)

  if @coming.first_where(plan => plan.status is :regular | :makeup) is some(next) {
    <NextLesson plan={next}/>
  }
  <ClosureList closures={timetable.closures}/>
  if timetable.group is not none { <VacationForm person_id={timetable.person_id}/> }
  if @coming.is_empty() {
    if timetable.group is not none {
      <p class="empty">"No more lessons are on the schedule yet."</p>
    }
  } else {
    <section>
      <h2>"Coming up"</h2>
      <ul class="list lessons coming">
        for plan in @coming { <LessonRow person_id={timetable.person_id} plan={plan}/> }
      </ul>
    </section>
  }
  if not @past.is_empty() {
    <details>
      <summary>"Earlier lessons ({@past.size})"</summary>
      <ul class="list lessons past">
        for plan in @past { <LessonRow person_id={timetable.person_id} plan={plan}/> }
      </ul>
    </details>
  }
}

view NextLesson(plan: Plan) {
  <div class="card tinted next-lesson tint-{plan.session.group.hue}">
    <DateLeaf session={plan.session}/>
    <div>
      <h2>
        if plan.is_settled { "Now" } else { "Next" }
        ": lesson {plan.lesson}" if plan.status is :makeup { ", as a makeup" }
      </h2>
      <p><SessionLine session={plan.session}/></p>
    </div>
  </div>
}

view LessonRow(person_id: Str, plan: Plan) {
  <li class.away={plan.status is :needs_makeup | :missed}>
    <DateLeaf session={plan.session}/>
    <div>
      <strong>"Lesson {plan.lesson}"</strong>
      <StatusBadge plan={plan}/>
      <small><SessionLine session={plan.session}/></small>
    </div>
    if not plan.is_settled {
      <a
        class="button"
        class.primary={plan.status is :needs_makeup and not plan.choices.is_empty()}
        href="/people/{person_id}/lessons/{plan.lesson}"
        aria-label="{link_text(plan)} (lesson {plan.lesson})"
      >
        {link_text(plan)}
      </a>
    }
  </li>
}

fn link_text(plan: Plan) -> Text {
  match plan.status {
    :regular => "Can't make it"
    :makeup => "Change"
    _ if plan.choices.is_empty() => "Find a makeup"
    else => "See {plan.choices.size.with_noun("choice", "choices")}"
  }
}

pub view StatusBadge(plan: Plan) {
  match plan.status {
    :regular => {}
    :makeup => <span class="badge success">
      if plan.is_past { "Made up" } else { "Makeup" }
    </span>
    :needs_makeup => <span class="badge warning">"Needs a makeup"</span>
    :missed => <span class="badge danger">"Missed"</span>
  }
}
