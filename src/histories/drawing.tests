// Draws four kinds of random history: everyday, busy, stormy and with vacations.
import random { Rng }
import ../model { Deed, Model, Span, Step, minutes_per_day, minutes_per_week, teacher_count }
import ./cases { Case, case_of }

// These are in the order that a list has them.
pub const names: List<Text> = ["Admin", "bo", "Cy", "Di", "Ed", "Fay", "Gil"]
pub const group_count = 3
pub const lesson_count = 3
const history_length = 150

// A scene starts at 4:00.
const empty_school = Model { now: 4 * 60 }

// A step, with the model before and after it.
pub data Turn { before: Model, step: Step, after: Model }

pub fn replay(history: [Step]) -> List<Turn> {
  var school = empty_school, turns = List<Turn>()
  for step in history {
    after = school.after_trying(step)
    turns.push(Turn { before: school, step, after })
    school = after
  }

  turns
}

// For steps that are all accepted.
fn school_after(steps: [Step]) -> Model {
  var school = empty_school
  for step in steps { school = school.after(step) }
  school
}

// Each group's lessons are an hour apart, and start half an hour after the previous group's. The
// teachers give up all their seats.
fn opening_steps() -> List<Step> {
  var steps = List<Step>()
  for group in 0..group_count {
    for lesson in 1..=lesson_count {
      starts = 7 * 60 + 60 * lesson + 30 * group
      span = Span { starts, ends: starts + 30 }
      steps.push(Step { deed: :add, caller: 0, person: 0, group, lesson, span })
    }
  }

  for person in 0..names.size {
    steps.push(Step { ..steps[0], deed: :join, person, group: person % group_count })
  }

  for teacher in 0..teacher_count {
    for lesson in 1..=lesson_count {
      steps.push(Step { ..steps[0], deed: :give_up, person: teacher, group: teacher, lesson })
    }
  }

  steps
}

fn draw_deed(edit rng: Rng, weight: fn(Deed) -> F64) -> Deed {
  Deed.all[rng.weighted(Deed.all.map(weight)) else panic("there are weights")]
}

// Every session is on a Monday morning, so they often touch or overlap, even once postponed.
fn draw_span(edit rng: Rng, now: Int) -> Span {
  week = now / minutes_per_week + rng.below(2)
  starts = week * minutes_per_week + 8 * 60 + 30 * rng.below(8)
  Span { starts, ends: starts + [30, 31, 60, 90][rng.below(4)] }
}

fn draw_step(edit rng: Rng, school: Model, deed: Deed) -> Step {
  person = rng.below(names.size)
  caller = [
    person,
    person,
    rng.below(teacher_count),
    rng.below(teacher_count),
    rng.below(names.size),
  ][rng.below(5)]
  (group, lesson) = (rng.below(group_count), 1 + rng.below(lesson_count))
  var span = draw_span(edit rng, school.now)
  if deed is :wait {
    // It lasts until a session starts or a mail is due. Everyone is signed out after 30 days.
    ends = school.sessions.values().map(it => it.starts)
      + school.owed.keys().map(it => school.quiet_until(it))
    span.starts = ends.filter(it => school.now < it < 4 * minutes_per_week).min() else school.now
  }

  Step { deed, caller, person, group, lesson, span }
}

// For each step, this picks a deed by its `weight` and draws many of it. Of those that are useful,
// it takes the one whose case has been the rarest.
fn draw_rarest(
  seed: Int,
  take steps: List<Step>,
  weight: fn(Deed) -> F64,
  draw: fn(edit Rng, Model, Deed) -> Step,
  is_useful: fn(Model, Step) -> Bool,
) -> List<Step> {
  var rng = random.new(seed), school = school_after(steps), tally = Map<Case, Int>()
  while steps.size < history_length {
    deed = draw_deed(edit rng, weight)
    drawn = List.filled_by(30, _ => draw(edit rng, school, deed))
    useful = drawn.filter(it => is_useful(school, it))
    step = useful.min_by(it => tally.get(case_of(school, it)) else 0) else continue
    found = case_of(school, step)
    tally.get_or_insert(found, 0) += if found.refusal is none { 1 } else { 4 }
    school = school.after_trying(step)
    steps.push(step)
  }

  steps
}

// ---- Everyday ----

// Exchanges are the likeliest, and sessions are added faster than they're canceled.
table everyday_weight(deed: Deed) -> F64 {
  :book                             => 10.0
  :give_up or :move or :add         => 6.0
  :take_back                        => 5.0
  :mark_absent or :mark_present or :join or :postpone or :wait => 2.0
  :leave or :cancel or :cancel_from => 0.5
  :close or :reopen                 => 0.0  // The stormy histories have these.
  :go_away or :come_back            => 0.0  // The vacation histories have these.
}

// A blind step is nearly always refused for a dull reason. So this draws many, and takes either one
// that changes something, or the one whose case has been the rarest so far.
pub fn draw_everyday_history(seed: Int) -> List<Step> {
  var rng = random.new(seed), steps = opening_steps()
  var school = school_after(steps), tally = Map<Case, Int>()
  while steps.size < history_length {
    chosen = if rng.chance(0.5) {
      deed = draw_deed(edit rng, everyday_weight)
      drawn = List.filled_by(40, _ => draw_step(edit rng, school, deed))
      drawn.first_where(it => school.after_trying(it) != school).map(it => copy it)
    } else {
      drawn =
        List.filled_by(200, _ => draw_step(edit rng, school, draw_deed(edit rng, everyday_weight)))
      drawn.min_by(it => tally.get(case_of(school, it)) else 0).map(it => copy it)
    }

    step = chosen else continue
    tally.get_or_insert(case_of(school, step), 0) += 1
    school = school.after_trying(step)
    steps.push(step)
  }

  steps
}

// ---- Busy ----

// Seats change hands far faster than in `everyday_weight`, and the schedule is seldom touched.
table busy_weight(deed: Deed) -> F64 {
  :give_up or :take_back            => 12.0
  :book                             => 6.0
  :wait                             => 1.0
  :join or :move or :add or :cancel => 0.3
  else                              => 0.0
}

// Most are about one lesson, and no wait is over half an hour.
fn draw_busy_step(edit rng: Rng, school: Model) -> Step {
  deed = draw_deed(edit rng, busy_weight)
  var step = draw_step(edit rng, school, deed)
  if rng.chance(0.9) { step.lesson = 2 }
  if deed is :wait {
    step.span.starts = min(step.span.starts, school.now + 10 * (1 + rng.below(3)))
  }

  step
}

// A morning in which the hourly limit often holds mail back. Each step changes something, and one
// that leads to a mail is taken if it's drawn.
pub fn draw_busy_history(seed: Int) -> List<Step> {
  var rng = random.new(seed), steps = opening_steps()
  var school = school_after(steps)
  while steps.size < history_length {
    drawn = List.filled_by(40, _ => draw_busy_step(edit rng, school))
    useful = drawn.filter(it => it.deed is :wait or school.after_trying(it) != school)
    step = useful.first_where(it => {
      next = school.after(it)
      next.owed.size > school.owed.size or not next.mailed_since(school).is_empty()
    })
      else useful.first()
      else continue
    school = school.after(step)
    steps.push(step)
  }

  steps
}

// ---- Stormy ----

// Sessions slide away so fast that they often have to be moved back.
table stormy_weight(deed: Deed) -> F64 {
  :book or :move                         => 8.0
  :give_up or :join or :wait             => 4.0
  :close or :postpone or :reopen or :add => 2.5
  else                                   => 0.7
}

// It's about yesterday, today or one of the next few days.
fn draw_stormy_step(edit rng: Rng, school: Model, deed: Deed) -> Step {
  var step = draw_step(edit rng, school, deed)
  if deed is :wait { return step }
  day = max(0, school.now / minutes_per_day + [-1, 0, 0, 0, 1, 2, 4, 6][rng.below(8)])
  starts = day * minutes_per_day + 8 * 60 + 30 * rng.below(24)
  extra_days = if deed is :close { [0, 0, 1, 8][rng.below(4)] } else { 0 }
  step.span = Span { starts, ends: starts + 30 + extra_days * minutes_per_day }
  step
}

// Weeks in which days are closed and lessons postponed, often after a session has started.
pub fn draw_stormy_history(seed: Int) -> List<Step> {
  draw_rarest(seed, opening_steps(), stormy_weight, draw_stormy_step, (school, step) => {
    school.after_trying(step) != school
      or school.refusal(step) is some(:closed | :earlier_day | :later_lesson_started)
  })
}

// ---- With vacations ----

table vacation_weight(deed: Deed) -> F64 {
  :book                  => 14.0
  :go_away or :come_back => 7.0
  :give_up               => 3.0
  else                   => 0.4
}

// It's about a few days near today, which are sometimes backward.
fn draw_vacation_step(edit rng: Rng, school: Model, deed: Deed) -> Step {
  var step = draw_stormy_step(edit rng, school, deed)
  if deed is :go_away | :come_back {
    step.span.ends = max(0, step.span.ends + minutes_per_day * [-1, 0, 1, 2, 4, 9][rng.below(6)])
  }

  step
}

// Each group has a lesson a day, and starts a day after the previous group.
pub fn draw_vacation_history(seed: Int) -> List<Step> {
  var opening = opening_steps()
  for edit step in opening {
    if step.deed is :add {
      delay = minutes_per_day * (step.group + step.lesson - 1)
      step.span = Span { starts: step.span.starts + delay, ends: step.span.ends + delay }
    }
  }

  draw_rarest(seed, opening, vacation_weight, draw_vacation_step, (school, step) => {
    step.deed is :go_away | :come_back or school.after_trying(step) != school
  })
}
