// Random histories, in which employees and teachers each call the real server as themselves. Every
// answer, list, choice and mail is compared with model.tests.
import calls { CallErrorKind, Edit, Seen }
import random { Rng }
import time
import server/scenarios { Checkpoint, checkpoint, wait }
import ../share/slots { Slot }
import ./account { signed_in }
import ./closures { Closing }
import ./dates { march }
import ./groups { GroupLabel }
import ./mailboxes { mailbox }
import ./main { play }
import ./model {
  Deed, Model, Refusal, Span, Step, minutes_per_day, minutes_per_week, teacher_count,
}
import ./notices
import ./overview
import ./people { invited }
import ./previews { Preview }
import ./quebec_time
import ./rosters
import ./school { Employee, enrolled }
import ./seats
import ./sessions { SessionLabel }
import ./timetable
import ./vacations { Change, Days, Outcome }

// These are in the order that a list has them.
const names: List<Text> = ["Admin", "bo", "Cy", "Di", "Ed", "Fay", "Gil"]
const group_count = 3
const lesson_count = 3
const history_length = 150

// A scene starts at 4:00.
const empty_school = Model { now: 4 * 60 }

// Exchanges are the likeliest, and sessions are added faster than they're canceled.
table weight(deed: Deed) -> F64 {
  :book                             => 10.0
  :give_up or :move or :add         => 6.0
  :take_back                        => 5.0
  :mark_absent or :mark_present or :join or :postpone or :wait => 2.0
  :leave or :cancel or :cancel_from => 0.5
  :close or :reopen                 => 0.0  // The stormy histories have these.
  :go_away or :come_back            => 0.0  // The vacation histories have these.
}

// Every session is on a Monday morning, so they often touch or overlap, even once postponed.
fn draw_span(edit rng: Rng, now: Int) -> Span {
  week = now / minutes_per_week + rng.below(2)
  starts = week * minutes_per_week + 8 * 60 + 30 * rng.below(8)
  Span { starts, ends: starts + [30, 31, 60, 90][rng.below(4)] }
}

fn draw_step(edit rng: Rng, school: Model, deed: Deed) -> Step {
  person = rng.below(names.size)
  caller = [
    person,
    person,
    rng.below(teacher_count),
    rng.below(teacher_count),
    rng.below(names.size),
  ][rng.below(5)]
  (group, lesson) = (rng.below(group_count), 1 + rng.below(lesson_count))
  var span = draw_span(edit rng, school.now)
  if deed is :wait {
    // It lasts until a session starts or a mail is due. Everyone is signed out after 30 days.
    ends = school.sessions.values().map(it => it.starts)
      + school.owed.keys().map(it => school.quiet_until(it))
    span.starts = ends.filter(it => school.now < it < 4 * minutes_per_week).min() else school.now
  }

  Step { deed, caller, person, group, lesson, span }
}

// Each group's lessons are an hour apart, and start half an hour after the previous group's. The
// teachers give up all their seats.
fn opening_steps() -> List<Step> {
  var steps = List<Step>()
  for group in 0..group_count {
    for lesson in 1..=lesson_count {
      starts = 7 * 60 + 60 * lesson + 30 * group
      span = Span { starts, ends: starts + 30 }
      steps.push(Step { deed: :add, caller: 0, person: 0, group, lesson, span })
    }
  }

  for person in 0..names.size {
    steps.push(Step { ..steps[0], deed: :join, person, group: person % group_count })
  }

  for teacher in 0..teacher_count {
    for lesson in 1..=lesson_count {
      steps.push(Step { ..steps[0], deed: :give_up, person: teacher, group: teacher, lesson })
    }
  }

  steps
}

// How close a session would come to the person's other lessons.
type Fit = apart | touching | overlapping | reversed

// What a step puts to the test.
data Case {
  deed: Deed,
  refusal: Refusal? = none,
  fit: Fit? = none,
  is_borrowing_at_home: Bool = false,
  shuts_out: Bool = false,
  cancels_makeup: Bool = false,
  adds_chair: Bool = false,
  removes_chair: Bool = false,
  changes_several: Bool = false,
  // Why the button for one lesson would refuse a seat that this step does, or doesn't, put back.
  overcomes: Refusal? = none,
  is_stopped_by: Refusal? = none,
}

fn case_of(school: Model, step: Step) -> Case {
  var found = Case { deed: step.deed, refusal: school.refusal(step) }
  if step.deed is :book and found.refusal is none | some(:out_of_order) {
    found.fit = school.shortest_break(step.person, step.group, step.lesson).map(fit_of)
    found.shuts_out = not school.shut_out_by(step).is_empty()
  }

  if step.deed is :postpone | :close {
    next = school.after_trying(step)
    (had, has) = (holdings(school), holdings(next))
    found.cancels_makeup = not next.makeups_lost_since(school).is_empty()
    found.adds_chair = has.any(it => not had.has(it))
    found.removes_chair = had.any(it => not has.has(it))
  }

  if step.deed is :go_away | :come_back and found.refusal is none {
    next = school.after(step)
    found.cancels_makeup = not next.makeups_lost_since(school).is_empty()
    found.changes_several = changed_lessons(school, next, step.person).size > 1
    for (group, lesson) in school.sessions_during(step) {
      if step.deed is :go_away or group != school.groups.get(step.person) { continue }
      if school.chair_of(step.person, lesson)?.group == group { continue }
      alone = school.refusal(Step { ..step, deed: :take_back, group, lesson }) else continue
      is_back = next.chair_of(step.person, lesson)?.group == group
      if is_back { found.overcomes = alone } else { found.is_stopped_by = alone }
    }

    return found
  }

  // They have, or would then have, a colleague's seat in their own group.
  if found.refusal is none {
    found.is_borrowing_at_home = [copy school, school.after_trying(step)].any(it => {
      it.chair_of(step.person, step.lesson) is some(chair)
        and chair.holder != step.person
        and not chair.is_makeup
    })
  }

  found
}

fn changed_lessons(before: Model, after: Model, person: Int) -> List<Int> {
  lessons = List.filled_by(lesson_count, i => i + 1)
  lessons.filter(it => before.chair_of(person, it)?.group != after.chair_of(person, it)?.group)
}

fn holdings(school: Model) -> List<(Int, Int, Int)> {
  school.chairs.map(it => (it.group, it.lesson, it.holder))
}

// No session is shorter than half an hour.
table fit_of(break_minutes: Int) -> Fit {
  1..      => :apart
  0        => :touching
  -29..=-1 => :overlapping
  else     => :reversed
}

fn draw_deed(edit rng: Rng) -> Deed {
  Deed.all[rng.weighted(Deed.all.map(weight)) else panic("there are weights")]
}

// A blind step is nearly always refused for a dull reason. So this draws many, and takes either one
// that changes something, or the one whose case has been the rarest so far.
fn draw_history(seed: Int) -> List<Step> {
  var rng = random.new(seed), steps = opening_steps(), school = empty_school
  for step in steps { school = school.after(step) }

  var tally = Map<Case, Int>()
  while steps.size < history_length {
    chosen = if rng.chance(0.5) {
      deed = draw_deed(edit rng)
      drawn = List.filled_by(40, _ => draw_step(edit rng, school, deed))
      drawn.first_where(it => school.after_trying(it) != school).map(it => copy it)
    } else {
      drawn = List.filled_by(200, _ => draw_step(edit rng, school, draw_deed(edit rng)))
      drawn.min_by(it => tally.get(case_of(school, it)) else 0).map(it => copy it)
    }

    step = chosen else continue
    tally.get_or_insert(case_of(school, step), 0) += 1
    school = school.after_trying(step)
    steps.push(step)
  }

  steps
}

// Seats change hands far faster than in `weight`, and the schedule is seldom touched.
table busy_weight(deed: Deed) -> F64 {
  :give_up or :take_back            => 12.0
  :book                             => 6.0
  :wait                             => 1.0
  :join or :move or :add or :cancel => 0.3
  else                              => 0.0
}

// Most are about one lesson, and no wait is over half an hour.
fn draw_busy_step(edit rng: Rng, school: Model) -> Step {
  deed = Deed.all[rng.weighted(Deed.all.map(busy_weight)) else panic("there are weights")]
  var step = draw_step(edit rng, school, deed)
  if rng.chance(0.9) { step.lesson = 2 }
  if deed is :wait {
    step.span.starts = min(step.span.starts, school.now + 10 * (1 + rng.below(3)))
  }

  step
}

// A morning in which the hourly limit often holds mail back. Each step changes something, and one
// that leads to a mail is taken if it's drawn.
fn draw_busy_history(seed: Int) -> List<Step> {
  var rng = random.new(seed), steps = opening_steps(), school = empty_school
  for step in steps { school = school.after(step) }

  while steps.size < history_length {
    drawn = List.filled_by(40, _ => draw_busy_step(edit rng, school))
    useful = drawn.filter(it => it.deed is :wait or school.after_trying(it) != school)
    step = useful.first_where(it => {
      next = school.after(it)
      next.owed.size > school.owed.size or not next.mailed_since(school).is_empty()
    })
      else useful.first()
      else continue
    school = school.after(step)
    steps.push(step)
  }

  steps
}

// Sessions slide away so fast that they often have to be moved back.
table stormy_weight(deed: Deed) -> F64 {
  :book or :move                         => 8.0
  :give_up or :join or :wait             => 4.0
  :close or :postpone or :reopen or :add => 2.5
  else                                   => 0.7
}

// It's about yesterday, today or one of the next few days.
fn draw_stormy_step(edit rng: Rng, school: Model, deed: Deed) -> Step {
  var step = draw_step(edit rng, school, deed)
  if deed is :wait { return step }
  day = max(0, school.now / minutes_per_day + [-1, 0, 0, 0, 1, 2, 4, 6][rng.below(8)])
  starts = day * minutes_per_day + 8 * 60 + 30 * rng.below(24)
  extra_days = if deed is :close { [0, 0, 1, 8][rng.below(4)] } else { 0 }
  step.span = Span { starts, ends: starts + 30 + extra_days * minutes_per_day }
  step
}

// Weeks in which days are closed and lessons postponed, often after a session has started. Of the
// steps that are drawn, it takes the one whose case has been the rarest.
fn draw_stormy_history(seed: Int) -> List<Step> {
  var rng = random.new(seed), steps = opening_steps(), school = empty_school
  for step in steps { school = school.after(step) }

  var tally = Map<Case, Int>()
  while steps.size < history_length {
    deed = Deed.all[rng.weighted(Deed.all.map(stormy_weight)) else panic("there are weights")]
    drawn = List.filled_by(30, _ => draw_stormy_step(edit rng, school, deed))
    useful = drawn.filter(it => {
      school.after_trying(it) != school
        or school.refusal(it) is some(:closed | :earlier_day | :later_lesson_started)
    })

    step = useful.min_by(it => tally.get(case_of(school, it)) else 0) else continue
    found = case_of(school, step)
    tally.get_or_insert(found, 0) += if found.refusal is none { 1 } else { 4 }
    school = school.after_trying(step)
    steps.push(step)
  }

  steps
}

table vacation_weight(deed: Deed) -> F64 {
  :book                  => 14.0
  :go_away or :come_back => 7.0
  :give_up               => 3.0
  else                   => 0.4
}

// It's about a few days near today, which are sometimes backward.
fn draw_vacation_step(edit rng: Rng, school: Model, deed: Deed) -> Step {
  var step = draw_stormy_step(edit rng, school, deed)
  if deed is :go_away | :come_back {
    step.span.ends = max(0, step.span.ends + minutes_per_day * [-1, 0, 1, 2, 4, 9][rng.below(6)])
  }

  step
}

// Each group has a lesson a day, and starts a day after the previous group. Of the steps that are
// drawn, it takes the one whose case has been the rarest.
fn draw_vacation_history(seed: Int) -> List<Step> {
  var rng = random.new(seed), steps = opening_steps(), school = empty_school
  for edit step in steps {
    if step.deed is :add {
      delay = minutes_per_day * (step.group + step.lesson - 1)
      step.span = Span { starts: step.span.starts + delay, ends: step.span.ends + delay }
    }

    school = school.after(step)
  }

  var tally = Map<Case, Int>()
  while steps.size < history_length {
    deed = Deed.all[rng.weighted(Deed.all.map(vacation_weight)) else panic("there are weights")]
    drawn = List.filled_by(30, _ => draw_vacation_step(edit rng, school, deed))
    useful = drawn.filter(it => deed is :go_away | :come_back or school.after_trying(it) != school)
    step = useful.min_by(it => tally.get(case_of(school, it)) else 0) else continue
    found = case_of(school, step)
    tally.get_or_insert(found, 0) += if found.refusal is none { 1 } else { 4 }
    school = school.after_trying(step)
    steps.push(step)
  }

  steps
}

fn slot_of(span: Span) -> Slot {
  Slot {
    date: march(1).date.plus_days(span.starts / minutes_per_day) else panic("no such day"),
    start: time.TimeOfDay.from_ms_since_midnight(span.starts % minutes_per_day * 60_000),
    end: time.TimeOfDay.from_ms_since_midnight(span.ends % minutes_per_day * 60_000),
    room: "",
  }
}

// The server's people and groups, by the model's numbers.
data Cast { people: List<Employee>, groups: List<GroupLabel> }

fn sign_up_cast() -> Cast {
  (admin, (teacher, teacher_id)) = (signed_in("admin"), invited(names[1], :teacher))
  for group in 0..group_count { _ = admin.send(Server.groups.add("Group {group}")) }
  teachers: List<Employee> = [
    Employee { id: admin.send(Server.account.me()).id, client: admin },
    Employee { id: teacher_id, client: teacher },
  ]

  Cast {
    people: teachers + names[teacher_count..].map(name => enrolled(admin, name, none)),
    groups: admin.send(Server.groups.list()).map(it => it.label),
  }
}

fn Cast.label(self, school: Model, group: Int, lesson: Int) -> SessionLabel {
  slot = school.sessions.get((group, lesson)).map(slot_of) else march(1)
  SessionLabel { group: @groups[group], lesson, slot }
}

fn Cast.send(self, school: Model, step: Step) {
  (client, id) = (@people[step.caller].client, @people[step.person].id)
  session = @label(school, step.group, step.lesson)
  (seen, group_id, slot) = (Seen.of(session), session.group.id, slot_of(step.span))
  last_day = slot_of(Span { ..step.span, starts: step.span.ends }).date
  days = Days { first_day: slot.date, last_day }
  match step.deed {
    :give_up => client.send(Server.seats.give_up(id, seen))
    :take_back => client.send(Server.seats.take_back(id, seen))
    :book => client.send(Server.seats.book_makeup(id, seen, school.shut_out_by(step)))
    :go_away => @check_outcome(school, step, client.send(Server.vacations.go_away(id, days)))
    :come_back => @check_outcome(school, step, client.send(Server.vacations.come_back(id, days)))
    :mark_absent => client.send(Server.rosters.mark_absent(id, seen))
    :mark_present => client.send(Server.rosters.mark_present(id, seen))
    :join => client.send(Server.people.set_group(id, group_id))
    :leave => client.send(Server.people.set_group(id, none))
    :add => client.send(Server.sessions.add(group_id, step.lesson, none, slot, []))
    :move =>
      _ = client.send(Server.sessions.change(group_id, step.lesson, Edit.of(session.slot, slot)))
    :postpone => {
      preview = client.send(Server.sessions.preview_postponing(group_id, step.lesson))
      @check_preview(school, step, preview)
      client.send(Server.sessions.postpone(seen, preview.digest))
    }
    :close => {
      closing = Closing { first_day: slot.date, last_day, reason: "Snowstorm" }
      preview = client.send(Server.closures.preview(closing))
      @check_preview(school, step, preview)
      _ = client.send(Server.closures.add(closing, preview.digest))
    }
    :reopen => for it in client.send(Server.overview.week(slot.date)).closures {
      if it.first_day <= slot.date <= it.last_day { client.send(Server.closures.remove(it.id)) }
    }
    :cancel => client.send(Server.sessions.cancel(seen))
    :cancel_from => client.send(Server.sessions.cancel_from(seen))
    // The seconds that the steps take add up, so an hour in the model is never less on the server.
    :wait if step.span.starts > school.now => {
      wait(instant_at(step.span.starts) - instant_at(school.now), jumps: 1)
      wait(3s)  // for the server to notice what's due
    }
    :wait => {}
  }
}

fn Cast.check_preview(self, school: Model, step: Step, preview: Preview) {
  next = school.after_trying(step)
  moved = next.sessions.keys().filter(key => next.sessions.get(key) != school.sessions.get(key))
  expect (step, preview.moved) == (step, moved.sorted().map(key => @label(next, key.0, key.1)))
  started = moved.sorted().filter(key => school.has_started(key.0, key.1))
  expect (step, preview.started) == (step, started.map(key => @label(school, key.0, key.1)))
  expect (step, preview.canceled.map(it => (it.member.name, it.lesson)))
    == (step, next.makeups_lost_since(school).map(it => (names[it.0], it.1)))
}

// It names each lesson that changed, and each of their group's sessions that they're still not in.
fn Cast.check_outcome(self, school: Model, step: Step, outcome: Outcome) {
  (next, person) = (school.after_trying(step), step.person)
  changes = changed_lessons(school, next, person).map(lesson => Change {
    lesson,
    left: school.chair_of(person, lesson).map(it => @label(school, it.group, lesson)),
    joined: next.chair_of(person, lesson).map(it => @label(next, it.group, lesson)),
  })

  expect (step, outcome.changes) == (step, changes)
  missing = (school.sessions_during(step) catch _ { panic("the days are backward") }).filter(
    ((group, lesson)) => {
      step.deed is :come_back
        and group == next.groups.get(person)
        and next.chair_of(person, lesson)?.group != group
    }
  )

  expect (step, outcome.refusals.map(it => it.session))
    == (step, missing.map(key => @label(next, key.0, key.1)))
}

fn instant_at(minutes: Int) -> Moment {
  slot = slot_of(Span { starts: minutes, ends: minutes })
  quebec_time.instant(slot.date, slot.start) else panic("no such time")
}

fn Cast.answer(self, school: Model, step: Step) -> CallErrorKind? {
  @send(school, step) catch e { return e.kind }
  none
}

table kind_of(refusal: Refusal) -> CallErrorKind {
  :not_a_teacher or :in_callers_seat => :forbidden
  :not_their_lessons or :no_session  => :not_found
  else                               => :invalid
}

fn Cast.check_lists(self, school: Model) {
  days = Set.of(school.sessions.values().map(span => slot_of(span).date.monday())).keys()
  lists = days.flat_map(day => @people[0].client.send(Server.overview.week(day)).rosters)
  expect lists.size == school.sessions.size
  for (group, lesson) in school.sessions.keys() {
    list = lists.first_where(it => it.session == @label(school, group, lesson))
      else panic("a session is missing, or at the wrong time")
    chairs = school.chairs_in(group, lesson)
    var attending = List<(Text, Bool?, Text?)>(), away = List<(Text, Bool, SessionLabel?)>()
    for person, name in names {
      for chair in chairs {
        if chair.occupant == person {
          is_visitor = chair.holder != person
          seat_of: Text? = if is_visitor and not chair.has_holder_left {
            names[chair.holder]
          } else {
            none
          }

          attending.push((name, if is_visitor { some(chair.is_makeup) } else { none }, seat_of))
        } else if chair.holder == person
            and not chair.has_holder_left
            and not chairs.any(it => it.occupant == person) {
          makeup = school.chair_of(person, lesson).map(it => @label(school, it.group, lesson))
          away.push((name, chair.occupant is none, makeup))
        }
      }
    }

    expect list.attending.map(it => (it.member.name, it.visit?.is_makeup, it.visit?.seat_of))
      == attending
    expect list.away.map(it => (it.member.name, it.is_seat_free, it.makeup)) == away
    expect list.makeup_count == chairs.count(it => it.is_makeup)
    expect list.free_chairs == chairs.count(it => it.occupant is none)
    expect list.has_started == school.has_started(group, lesson)
  }
}

// The person's own screen shows where they sit, and offers just what they'd be granted.
fn Cast.check_timetable(self, school: Model, step: Step) {
  person = step.person
  plans = @people[person].client.send(Server.timetable.mine()).plans
  for lesson in 1..=lesson_count {
    plan = plans.first_where(it => it.lesson == lesson)
    chair = school.chair_of(person, lesson)
    if chair is some(booked) {
      expect plan?.session == @label(school, booked.group, lesson)
      expect plan?.status == if booked.is_makeup { timetable.Status.makeup } else { :regular }
    } else {
      expect plan?.status is none | some(:needs_makeup | :missed)
    }

    var choices = List<timetable.Choice>(), may_take_back = false
    for group in 0..group_count {
      if chair?.group == group { continue }
      asking = Step { ..step, deed: :book, caller: person, group, lesson }
      if school.refusal(Step { ..asking, deed: :take_back }) is none { may_take_back = true }
      if school.refusal(asking) is none {
        free_chairs = school.chairs_in(group, lesson).count(it => it.occupant is none)
        choices.push(timetable.Choice {
          session: @label(school, group, lesson),
          free_chairs,
          shuts_out: school.shut_out_by(asking),
        })
      }
    }

    choices.sort_by(it => (it.session.slot.date, it.session.slot.start))
    expect (plan?.choices else []) == choices
    expect (plan?.released is some(seat) and seat.refusal is none) == may_take_back
  }
}

// Each person is told once of a change that someone else has made to their lessons.
fn check_notices(since: Checkpoint, before: Model, after: Model, step: Step) {
  for person in 0..names.size {
    has_news = person != step.caller and after.has_news_for(before, person)
    subjects = mailbox(names[person], since).subjects()
    expect (step, person, subjects.count(it => it == "A change to your French lessons"))
      == (step, person, Int(has_news))
  }
}

// After a closure or a postponement, a notice has its reader's first new slot and lost makeups.
fn Cast.check_wording(self, before: Model, after: Model, step: Step) {
  for person in 0..names.size {
    if person == step.caller or not after.has_news_for(before, person) { continue }
    text = @people[person].client.send(Server.notices.mine()).last()?.text else panic("no notice")
    expect text.contains("Snowstorm") == (step.deed is :close)
    moved = after.places_of(person).keys().filter(it => before.sessions.get((it.0, it.1)) != it.2)
    if moved.min_by(it => it.1) is some((group, lesson, span)) {
      when = slot_of(span).when_text()
      expect text.contains("Your lesson {lesson} with Group {group} is now on {when}.")
    }

    for lesson in 1..=lesson_count {
      expect text.contains("Your makeup of lesson {lesson} is canceled.")
        == after.makeups_lost_since(before).has((person, lesson))
    }
  }
}

fn check_alerts(since: Checkpoint, before: Model, after: Model, step: Step) {
  mailed = after.mailed_since(before)
  for person in 0..names.size {
    subjects = mailbox(names[person], since).subjects()
    for lesson in 1..=lesson_count {
      expect (step, person, subjects.count(it => it == "A chair is free for lesson {lesson}"))
        == (step, person, mailed.count(it => it.0 == person and it.2 == lesson))
    }
  }
}

fn compare_with_model(history: [Step]) {
  cast = sign_up_cast()
  var school = empty_school
  for step in history {
    (before, since) = (copy school, checkpoint())
    expect (step, cast.answer(school, step)) == (step, school.refusal(step).map(kind_of))
    school = school.after_trying(step)
    wait(100ms)  // for the mail, and so that no two steps free a seat at the same instant
    check_notices(since, before, school, step)
    check_alerts(since, before, school, step)
    if step.deed is :close | :postpone { cast.check_wording(before, school, step) }
    cast.check_lists(school)
    cast.check_timetable(school, step)
  }
}

test "in any history, the server grants, lists, offers and mails just what the model does" (
  seed: u32,
) with scenarios {
  set_time_limit(5m)
  play(() => compare_with_model(draw_history(seed)))
}

test "on a busy morning, the hourly limit delays word of a free chair, and never loses it" (
  seed: u32,
) with scenarios {
  set_time_limit(5m)
  play(() => compare_with_model(draw_busy_history(seed)))
}

test "in stormy weeks, the server previews, moves, cancels and tells just what the model does" (
  seed: u32,
) with scenarios {
  set_time_limit(5m)
  play(() => compare_with_model(draw_stormy_history(seed)))
}

test "with vacations, the server changes, reports and mails just what the model does" (seed: u32)
    with scenarios {
  set_time_limit(5m)
  play(() => compare_with_model(draw_vacation_history(seed)))
}

// Otherwise a change to the drawing could leave the test above with nothing to find.
test "the histories reach the cases that matter" {
  set_time_limit(2m)
  var reached = Set<Case>()
  for seed in 0..30 {
    var school = empty_school
    for step in draw_history(seed) {
      (found, next) = (case_of(school, step), school.after_trying(step))
      if next != school or found.refusal is not none { _ = reached.add(found) }
      school = next
    }
  }

  wanted: List<Case> = [
    Case { deed: :book, fit: :touching },
    Case { deed: :book, fit: :apart, shuts_out: true },
    Case { deed: :book, refusal: :out_of_order, fit: :overlapping },
    Case { deed: :book, refusal: :in_callers_seat },
    Case { deed: :book, refusal: :not_their_lessons },
    Case { deed: :book, refusal: :own_seat_not_taken },
    Case { deed: :book, fit: :apart, is_borrowing_at_home: true },
    Case { deed: :give_up, is_borrowing_at_home: true },
    Case { deed: :join, is_borrowing_at_home: true },
    Case { deed: :give_up, refusal: :in_callers_seat },
    Case { deed: :take_back, refusal: :in_callers_seat },
    Case { deed: :take_back, refusal: :seat_taken },
    Case { deed: :take_back, refusal: :out_of_order },
    Case { deed: :mark_absent, refusal: :in_callers_seat },
    Case { deed: :mark_present, refusal: :seat_taken },
    Case { deed: :mark_present, refusal: :out_of_order },
    Case { deed: :add, refusal: :out_of_order },
    Case { deed: :move, refusal: :out_of_order },
    Case { deed: :postpone, cancels_makeup: true },
  ]
  expect wanted.filter(it => not reached.has(it)) == []
  expect Deed.all.filter(
    deed => not reached.keys().any(it => it.deed == deed and it.refusal is none)
  ) == [:go_away, :come_back, :close, :reopen]
}

test "the busy histories hold mail back, and then send some and drop some" {
  var were_sent = List<Bool>()
  for seed in 0..12 {
    var school = empty_school
    for step in draw_busy_history(seed) {
      next = school.after(step)
      for interest in school.owed.keys().filter(it => not next.owed.has(it)) {
        were_sent.push(next.mailed_since(school).has(interest))
      }

      school = next
    }
  }

  expect were_sent.count(it => it) >= 24 and were_sent.count(it => not it) >= 24
}

test "the histories have people leave a chair that they could be offered, at once or later" {
  set_time_limit(2m)
  var deeds = Set<Deed>(), held_count = 0
  for seed in 0..12 {
    for history in [draw_busy_history(seed), draw_vacation_history(seed)] {
      var school = empty_school
      for step in history {
        next = school.after_trying(step)
        for (group, lesson, _) in school.places_of(step.person) {
          was_full = school.chairs_in(group, lesson).all(it => it.occupant is not none)
          is_borrowed = school.chair_of(step.person, lesson)?.holder != step.person
          if was_full
              and is_borrowed
              and step.caller != step.person
              and next.could_use((step.person, group, lesson)) {
            _ = deeds.add(step.deed)
          }
        }

        held_count += school.owed.keys().count(it => next.chair_of(it.0, it.2)?.group == it.1)
        school = next
      }
    }
  }

  expect deeds.has(:give_up) and deeds.has(:go_away) and held_count >= 24
}

test "the stormy histories cancel makeups, catch lists up, and meet each refusal" {
  set_time_limit(2m)
  var reached = Set<Case>()
  for seed in 0..30 {
    var school = empty_school
    for step in draw_stormy_history(seed) {
      _ = reached.add(Case { ..case_of(school, step), is_borrowing_at_home: false })
      school = school.after_trying(step)
    }
  }

  var wanted: List<Case> = [
    Case { deed: :add, refusal: :closed },
    Case { deed: :move, refusal: :closed },
    Case { deed: :reopen },
  ]
  for deed in [Deed.close, :postpone] {
    wanted.extend([
      Case { deed, cancels_makeup: true },
      Case { deed, adds_chair: true },
      Case { deed, removes_chair: true },
      Case { deed, cancels_makeup: true, adds_chair: true, removes_chair: true },
      Case { deed, refusal: :earlier_day },
      Case { deed, refusal: :later_lesson_started },
    ])
  }

  expect wanted.filter(it => not reached.has(it)) == []
}

test "the vacation histories meet each thing that's in the way of coming back, and each refusal" {
  set_time_limit(2m)
  var reached = Set<Case>()
  for seed in 0..20 {
    var school = empty_school
    for step in draw_vacation_history(seed) {
      _ = reached.add(case_of(school, step))
      school = school.after_trying(step)
    }
  }

  cases = reached.keys()
  for deed in [Deed.go_away, :come_back] {
    expect reached.has(Case { deed, cancels_makeup: true, changes_several: true })
    expect reached.has(Case { deed, refusal: :backward_days })
    expect reached.has(Case { deed, refusal: :not_their_lessons })
  }

  expect reached.has(Case { deed: :go_away, refusal: :in_callers_seat })
  expect [Refusal.seat_taken, :out_of_order].filter(
    it => not cases.any(found => found.overcomes == it)
  ) == []
  stoppers = [Refusal.seat_taken, :out_of_order, :started, :in_callers_seat]
  expect stoppers.filter(it => not cases.any(found => found.is_stopped_by == it)) == []
}
