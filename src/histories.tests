// Random histories, in which employees and teachers each call the real server as themselves. Every
// answer, list, choice and mail is compared with model.tests.
import calls { CallErrorKind, Edit, Seen }
import time
import server/scenarios { Checkpoint, checkpoint, wait }
import ../share/slots { Slot }
import ./account { signed_in }
import ./closures { Closing }
import ./dates { march }
import ./groups { GroupLabel }
import ./histories/cases { changed_lessons }
import ./histories/drawing {
  Turn, draw_busy_history, draw_everyday_history, draw_stormy_history, draw_vacation_history,
  group_count, lesson_count, names, replay,
}
import ./mailboxes { mailbox }
import ./main { play }
import ./model { Model, Refusal, Span, Step, minutes_per_day, teacher_count }
import ./notices
import ./overview
import ./people { invited }
import ./previews { Preview }
import ./quebec_time
import ./rosters
import ./school { Employee, enrolled }
import ./seats
import ./sessions { SessionLabel }
import ./timetable
import ./vacations { Change, Days, Outcome }

fn slot_of(span: Span) -> Slot {
  Slot {
    date: march(1).date.plus_days(span.starts / minutes_per_day) else panic("no such day"),
    start: time.TimeOfDay.from_ms_since_midnight(span.starts % minutes_per_day * 60_000),
    end: time.TimeOfDay.from_ms_since_midnight(span.ends % minutes_per_day * 60_000),
    room: "",
  }
}

// The server's people and groups, by the model's numbers.
data Cast { people: List<Employee>, groups: List<GroupLabel> }

fn sign_up_cast() -> Cast {
  (admin, (teacher, teacher_id)) = (signed_in("admin"), invited(names[1], :teacher))
  for group in 0..group_count { _ = admin.send(Server.groups.add("Group {group}")) }
  teachers: List<Employee> = [
    Employee { id: admin.send(Server.account.me()).id, client: admin },
    Employee { id: teacher_id, client: teacher },
  ]

  Cast {
    people: teachers + names[teacher_count..].map(name => enrolled(admin, name, none)),
    groups: admin.send(Server.groups.list()).map(it => it.label),
  }
}

fn Cast.label(self, school: Model, group: Int, lesson: Int) -> SessionLabel {
  slot = school.sessions.get((group, lesson)).map(slot_of) else march(1)
  SessionLabel { group: @groups[group], lesson, slot }
}

fn Cast.send(self, school: Model, step: Step) {
  (client, id) = (@people[step.caller].client, @people[step.person].id)
  session = @label(school, step.group, step.lesson)
  (seen, group_id, slot) = (Seen.of(session), session.group.id, slot_of(step.span))
  last_day = slot_of(Span { ..step.span, starts: step.span.ends }).date
  days = Days { first_day: slot.date, last_day }
  match step.deed {
    :give_up => client.send(Server.seats.give_up(id, seen))
    :take_back => client.send(Server.seats.take_back(id, seen))
    :book => client.send(Server.seats.book_makeup(id, seen, school.shut_out_by(step)))
    :go_away => @check_outcome(school, step, client.send(Server.vacations.go_away(id, days)))
    :come_back => @check_outcome(school, step, client.send(Server.vacations.come_back(id, days)))
    :mark_absent => client.send(Server.rosters.mark_absent(id, seen))
    :mark_present => client.send(Server.rosters.mark_present(id, seen))
    :join => client.send(Server.people.set_group(id, group_id))
    :leave => client.send(Server.people.set_group(id, none))
    :add => client.send(Server.sessions.add(group_id, step.lesson, none, slot, []))
    :move =>
      _ = client.send(Server.sessions.change(group_id, step.lesson, Edit.of(session.slot, slot)))
    :postpone => {
      preview = client.send(Server.sessions.preview_postponing(group_id, step.lesson))
      @check_preview(school, step, preview)
      client.send(Server.sessions.postpone(seen, preview.digest))
    }
    :close => {
      closing = Closing { first_day: slot.date, last_day, reason: "Snowstorm" }
      preview = client.send(Server.closures.preview(closing))
      @check_preview(school, step, preview)
      _ = client.send(Server.closures.add(closing, preview.digest))
    }
    :reopen => for it in client.send(Server.overview.week(slot.date)).closures {
      if it.first_day <= slot.date <= it.last_day { client.send(Server.closures.remove(it.id)) }
    }
    :cancel => client.send(Server.sessions.cancel(seen))
    :cancel_from => client.send(Server.sessions.cancel_from(seen))
    // The seconds that the steps take add up, so an hour in the model is never less on the server.
    :wait if step.span.starts > school.now => {
      wait(instant_at(step.span.starts) - instant_at(school.now), jumps: 1)
      wait(3s)  // for the server to notice what's due
    }
    :wait => {}
  }
}

fn Cast.check_preview(self, school: Model, step: Step, preview: Preview) {
  next = school.after_trying(step)
  moved = next.sessions.keys().filter(key => next.sessions.get(key) != school.sessions.get(key))
  expect (step, preview.moved) == (step, moved.sorted().map(key => @label(next, key.0, key.1)))
  started = moved.sorted().filter(key => school.has_started(key.0, key.1))
  expect (step, preview.started) == (step, started.map(key => @label(school, key.0, key.1)))
  expect (step, preview.canceled.map(it => (it.member.name, it.lesson)))
    == (step, next.makeups_lost_since(school).map(it => (names[it.0], it.1)))
}

// It names each lesson that changed, and each of their group's sessions that they're still not in.
fn Cast.check_outcome(self, school: Model, step: Step, outcome: Outcome) {
  (next, person) = (school.after_trying(step), step.person)
  changes = changed_lessons(school, next, person).map(lesson => Change {
    lesson,
    left: school.chair_of(person, lesson).map(it => @label(school, it.group, lesson)),
    joined: next.chair_of(person, lesson).map(it => @label(next, it.group, lesson)),
  })

  expect (step, outcome.changes) == (step, changes)
  missing = (school.sessions_during(step) catch _ { panic("the days are backward") }).filter(
    ((group, lesson)) => {
      step.deed is :come_back
        and group == next.groups.get(person)
        and next.chair_of(person, lesson)?.group != group
    }
  )

  expect (step, outcome.refusals.map(it => it.session))
    == (step, missing.map(key => @label(next, key.0, key.1)))
}

fn instant_at(minutes: Int) -> Moment {
  slot = slot_of(Span { starts: minutes, ends: minutes })
  quebec_time.instant(slot.date, slot.start) else panic("no such time")
}

fn Cast.answer(self, school: Model, step: Step) -> CallErrorKind? {
  @send(school, step) catch e { return e.kind }
  none
}

table kind_of(refusal: Refusal) -> CallErrorKind {
  :not_a_teacher or :in_callers_seat => :forbidden
  :not_their_lessons or :no_session  => :not_found
  else                               => :invalid
}

fn Cast.check_lists(self, school: Model) {
  days = Set.of(school.sessions.values().map(span => slot_of(span).date.monday())).keys()
  lists = days.flat_map(day => @people[0].client.send(Server.overview.week(day)).rosters)
  expect lists.size == school.sessions.size
  for (group, lesson) in school.sessions.keys() {
    list = lists.first_where(it => it.session == @label(school, group, lesson))
      else panic("a session is missing, or at the wrong time")
    chairs = school.chairs_in(group, lesson)
    var attending = List<(Text, Bool?, Text?)>(), away = List<(Text, Bool, SessionLabel?)>()
    for person, name in names {
      for chair in chairs {
        if chair.occupant == person {
          is_visitor = chair.holder != person
          seat_of: Text? = if is_visitor and not chair.has_holder_left {
            names[chair.holder]
          } else {
            none
          }

          attending.push((name, if is_visitor { some(chair.is_makeup) } else { none }, seat_of))
        } else if chair.holder == person
            and not chair.has_holder_left
            and not chairs.any(it => it.occupant == person) {
          makeup = school.chair_of(person, lesson).map(it => @label(school, it.group, lesson))
          away.push((name, chair.occupant is none, makeup))
        }
      }
    }

    expect list.attending.map(it => (it.member.name, it.visit?.is_makeup, it.visit?.seat_of))
      == attending
    expect list.away.map(it => (it.member.name, it.is_seat_free, it.makeup)) == away
    expect list.makeup_count == chairs.count(it => it.is_makeup)
    expect list.free_chairs == chairs.count(it => it.occupant is none)
    expect list.has_started == school.has_started(group, lesson)
  }
}

// The person's own screen shows where they sit, and offers just what they'd be granted.
fn Cast.check_timetable(self, school: Model, step: Step) {
  person = step.person
  plans = @people[person].client.send(Server.timetable.mine()).plans
  for lesson in 1..=lesson_count {
    plan = plans.first_where(it => it.lesson == lesson)
    chair = school.chair_of(person, lesson)
    if chair is some(booked) {
      expect plan?.session == @label(school, booked.group, lesson)
      expect plan?.status == if booked.is_makeup { timetable.Status.makeup } else { :regular }
    } else {
      expect plan?.status is none | some(:needs_makeup | :missed)
    }

    var choices = List<timetable.Choice>(), may_take_back = false
    for group in 0..group_count {
      if chair?.group == group { continue }
      asking = Step { ..step, deed: :book, caller: person, group, lesson }
      if school.refusal(Step { ..asking, deed: :take_back }) is none { may_take_back = true }
      if school.refusal(asking) is none {
        free_chairs = school.chairs_in(group, lesson).count(it => it.occupant is none)
        choices.push(timetable.Choice {
          session: @label(school, group, lesson),
          free_chairs,
          shuts_out: school.shut_out_by(asking),
        })
      }
    }

    choices.sort_by(it => (it.session.slot.date, it.session.slot.start))
    expect (plan?.choices else []) == choices
    expect (plan?.released is some(seat) and seat.refusal is none) == may_take_back
  }
}

// Each person is told once of a change that someone else has made to their lessons.
fn check_notices(since: Checkpoint, before: Model, after: Model, step: Step) {
  for person in 0..names.size {
    has_news = person != step.caller and after.has_news_for(before, person)
    subjects = mailbox(names[person], since).subjects()
    expect (step, person, subjects.count(it => it == "A change to your French lessons"))
      == (step, person, Int(has_news))
  }
}

// After a closure or a postponement, a notice has its reader's first new slot and lost makeups.
fn Cast.check_wording(self, before: Model, after: Model, step: Step) {
  for person in 0..names.size {
    if person == step.caller or not after.has_news_for(before, person) { continue }
    text = @people[person].client.send(Server.notices.mine()).last()?.text else panic("no notice")
    expect text.contains("Snowstorm") == (step.deed is :close)
    moved = after.places_of(person).keys().filter(it => before.sessions.get((it.0, it.1)) != it.2)
    if moved.min_by(it => it.1) is some((group, lesson, span)) {
      when = slot_of(span).when_text()
      expect text.contains("Your lesson {lesson} with Group {group} is now on {when}.")
    }

    for lesson in 1..=lesson_count {
      expect text.contains("Your makeup of lesson {lesson} is canceled.")
        == after.makeups_lost_since(before).has((person, lesson))
    }
  }
}

fn check_alerts(since: Checkpoint, before: Model, after: Model, step: Step) {
  mailed = after.mailed_since(before)
  for person in 0..names.size {
    subjects = mailbox(names[person], since).subjects()
    for lesson in 1..=lesson_count {
      expect (step, person, subjects.count(it => it == "A chair is free for lesson {lesson}"))
        == (step, person, mailed.count(it => it.0 == person and it.2 == lesson))
    }
  }
}

fn compare_with_model(history: [Step]) {
  cast = sign_up_cast()
  for Turn { before, step, after } in replay(history) {
    since = checkpoint()
    expect (step, cast.answer(before, step)) == (step, before.refusal(step).map(kind_of))
    wait(100ms)  // for the mail, and so that no two steps free a seat at the same instant
    check_notices(since, before, after, step)
    check_alerts(since, before, after, step)
    if step.deed is :close | :postpone { cast.check_wording(before, after, step) }
    cast.check_lists(after)
    cast.check_timetable(after, step)
  }
}

test "in any history, the server grants, lists, offers and mails just what the model does" (
  seed: u32,
) with scenarios {
  set_time_limit(5m)
  play(() => compare_with_model(draw_everyday_history(seed)))
}

test "on a busy morning, the hourly limit delays word of a free chair, and never loses it" (
  seed: u32,
) with scenarios {
  set_time_limit(5m)
  play(() => compare_with_model(draw_busy_history(seed)))
}

test "in stormy weeks, the server previews, moves, cancels and tells just what the model does" (
  seed: u32,
) with scenarios {
  set_time_limit(5m)
  play(() => compare_with_model(draw_stormy_history(seed)))
}

test "with vacations, the server changes, reports and mails just what the model does" (seed: u32)
    with scenarios {
  set_time_limit(5m)
  play(() => compare_with_model(draw_vacation_history(seed)))
}
