// Compares each answer, list, choice and mail from the server with the model's.
import calls { CallErrorKind }
import server/scenarios { Checkpoint, checkpoint, wait }
import ../mailboxes { mailbox }
import ../model { Model, Refusal, Step }
import ../notices
import ../overview
import ../previews { Preview }
import ../sessions { SessionLabel }
import ../timetable
import ../vacations { Change, Outcome }
import ./cases { changed_lessons }
import ./cast { Cast, sign_up_cast, slot_of }
import ./drawing { Turn, group_count, lesson_count, names, replay }

pub fn compare_with_model(history: [Step]) {
  cast = sign_up_cast()
  for Turn { before, step, after } in replay(history) {
    since = checkpoint()
    expect (step, answer_to(cast, before, step)) == (step, before.refusal(step).map(kind_of))
    wait(100ms)  // for the mail, and so that no two steps free a seat at the same instant
    check_notices(since, before, after, step)
    check_alerts(since, before, after, step)
    if step.deed is :close | :postpone { check_wording(cast, before, after, step) }
    check_lists(cast, after)
    check_timetable(cast, after, step)
  }
}

// Takes the step, and checks what the server replies. Returns the kind of error, if it's refused.
fn answer_to(cast: Cast, school: Model, step: Step) -> CallErrorKind? {
  preview = cast.preview(step) catch e { return e.kind }
  if preview is some(shown) { check_preview(cast, school, step, shown) }
  outcome = cast.send(school, step, preview?.digest else "") catch e { return e.kind }
  if outcome is some(reported) { check_outcome(cast, school, step, reported) }
  none
}

table kind_of(refusal: Refusal) -> CallErrorKind {
  :not_a_teacher or :in_callers_seat => :forbidden
  :not_their_lessons or :no_session  => :not_found
  else                               => :invalid
}

fn check_preview(cast: Cast, school: Model, step: Step, preview: Preview) {
  next = school.after_trying(step)
  moved = next.sessions.keys().filter(key => next.sessions.get(key) != school.sessions.get(key))
  expect (step, preview.moved) == (step, moved.sorted().map(key => cast.label(next, key.0, key.1)))
  started = moved.sorted().filter(key => school.has_started(key.0, key.1))
  expect (step, preview.started) == (step, started.map(key => cast.label(school, key.0, key.1)))
  expect (step, preview.canceled.map(it => (it.member.name, it.lesson)))
    == (step, next.makeups_lost_since(school).map(it => (names[it.0], it.1)))
}

// It names each lesson that changed, and each of their group's sessions that they're still not in.
fn check_outcome(cast: Cast, school: Model, step: Step, outcome: Outcome) {
  (next, person) = (school.after_trying(step), step.person)
  changes = changed_lessons(school, next, person).map(lesson => Change {
    lesson,
    left: school.chair_of(person, lesson).map(it => cast.label(school, it.group, lesson)),
    joined: next.chair_of(person, lesson).map(it => cast.label(next, it.group, lesson)),
  })

  expect (step, outcome.changes) == (step, changes)
  missing = (school.sessions_during(step) catch _ { panic("the days are backward") }).filter(
    ((group, lesson)) => {
      step.deed is :come_back
        and group == next.groups.get(person)
        and next.chair_of(person, lesson)?.group != group
    }
  )

  expect (step, outcome.refusals.map(it => it.session))
    == (step, missing.map(key => cast.label(next, key.0, key.1)))
}

fn check_lists(cast: Cast, school: Model) {
  days = Set.of(school.sessions.values().map(span => slot_of(span).date.monday())).keys()
  lists = days.flat_map(day => cast.people[0].client.send(Server.overview.week(day)).rosters)
  expect lists.size == school.sessions.size
  for (group, lesson) in school.sessions.keys() {
    list = lists.first_where(it => it.session == cast.label(school, group, lesson))
      else panic("a session is missing, or at the wrong time")
    chairs = school.chairs_in(group, lesson)
    var attending = List<(Text, Bool?, Text?)>(), away = List<(Text, Bool, SessionLabel?)>()
    for person, name in names {
      for chair in chairs {
        if chair.occupant == person {
          is_visitor = chair.holder != person
          seat_of: Text? = if is_visitor and not chair.has_holder_left {
            names[chair.holder]
          } else {
            none
          }

          attending.push((name, if is_visitor { some(chair.is_makeup) } else { none }, seat_of))
        } else if chair.holder == person
            and not chair.has_holder_left
            and not chairs.any(it => it.occupant == person) {
          makeup = school.chair_of(person, lesson).map(it => cast.label(school, it.group, lesson))
          away.push((name, chair.occupant is none, makeup))
        }
      }
    }

    expect list.attending.map(it => (it.member.name, it.visit?.is_makeup, it.visit?.seat_of))
      == attending
    expect list.away.map(it => (it.member.name, it.is_seat_free, it.makeup)) == away
    expect list.makeup_count == chairs.count(it => it.is_makeup)
    expect list.free_chairs == chairs.count(it => it.occupant is none)
    expect list.has_started == school.has_started(group, lesson)
  }
}

// The person's own screen shows where they sit, and offers just what they'd be granted.
fn check_timetable(cast: Cast, school: Model, step: Step) {
  person = step.person
  plans = cast.people[person].client.send(Server.timetable.mine()).plans
  for lesson in 1..=lesson_count {
    plan = plans.first_where(it => it.lesson == lesson)
    chair = school.chair_of(person, lesson)
    if chair is some(booked) {
      expect plan?.session == cast.label(school, booked.group, lesson)
      expect plan?.status == if booked.is_makeup { timetable.Status.makeup } else { :regular }
    } else {
      expect plan?.status is none | some(:needs_makeup | :missed)
    }

    var choices = List<timetable.Choice>(), may_take_back = false
    for group in 0..group_count {
      if chair?.group == group { continue }
      asking = Step { ..step, deed: :book, caller: person, group, lesson }
      if school.refusal(Step { ..asking, deed: :take_back }) is none { may_take_back = true }
      if school.refusal(asking) is none {
        free_chairs = school.chairs_in(group, lesson).count(it => it.occupant is none)
        choices.push(timetable.Choice {
          session: cast.label(school, group, lesson),
          free_chairs,
          shuts_out: school.shut_out_by(asking),
        })
      }
    }

    choices.sort_by(it => (it.session.slot.date, it.session.slot.start))
    expect (plan?.choices else []) == choices
    expect (plan?.released is some(seat) and seat.refusal is none) == may_take_back
  }
}

// Each person is told once of a change that someone else has made to their lessons.
fn check_notices(since: Checkpoint, before: Model, after: Model, step: Step) {
  for person in 0..names.size {
    has_news = person != step.caller and after.has_news_for(before, person)
    subjects = mailbox(names[person], since).subjects()
    expect (step, person, subjects.count(it => it == "A change to your French lessons"))
      == (step, person, Int(has_news))
  }
}

// After a closure or a postponement, a notice has its reader's first new slot and lost makeups.
fn check_wording(cast: Cast, before: Model, after: Model, step: Step) {
  for person in 0..names.size {
    if person == step.caller or not after.has_news_for(before, person) { continue }
    text =
      cast.people[person].client.send(Server.notices.mine()).last()?.text else panic("no notice")
    expect text.contains("Snowstorm") == (step.deed is :close)
    moved = after.places_of(person).keys().filter(it => before.sessions.get((it.0, it.1)) != it.2)
    if moved.min_by(it => it.1) is some((group, lesson, span)) {
      when = slot_of(span).when_text()
      expect text.contains("Your lesson {lesson} with Group {group} is now on {when}.")
    }

    for lesson in 1..=lesson_count {
      expect text.contains("Your makeup of lesson {lesson} is canceled.")
        == after.makeups_lost_since(before).has((person, lesson))
    }
  }
}

fn check_alerts(since: Checkpoint, before: Model, after: Model, step: Step) {
  mailed = after.mailed_since(before)
  for person in 0..names.size {
    subjects = mailbox(names[person], since).subjects()
    for lesson in 1..=lesson_count {
      expect (step, person, subjects.count(it => it == "A chair is free for lesson {lesson}"))
        == (step, person, mailed.count(it => it.0 == person and it.2 == lesson))
    }
  }
}
