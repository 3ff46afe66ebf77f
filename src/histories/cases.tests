// What a step puts to the test. Drawing favors the rarest cases, and coverage.tests checks that the
// ones that matter are reached.
import ../model { Deed, Model, Refusal, Step }
import ./drawing { lesson_count }

// How close a session would come to the person's other lessons.
pub type Fit = apart | touching | overlapping | reversed

pub data Case {
  deed: Deed,
  refusal: Refusal? = none,
  fit: Fit? = none,
  is_borrowing_at_home: Bool = false,
  shuts_out: Bool = false,
  cancels_makeup: Bool = false,
  adds_chair: Bool = false,
  removes_chair: Bool = false,
  changes_several: Bool = false,
  // Why the button for one lesson would refuse a seat that this step does, or doesn't, put back.
  overcomes: Refusal? = none,
  is_stopped_by: Refusal? = none,
}

pub fn case_of(school: Model, step: Step) -> Case {
  var found = Case { deed: step.deed, refusal: school.refusal(step) }
  if step.deed is :book and found.refusal is none | some(:out_of_order) {
    found.fit = school.shortest_break(step.person, step.group, step.lesson).map(fit_of)
    found.shuts_out = not school.shut_out_by(step).is_empty()
  }

  if step.deed is :postpone | :close {
    next = school.after_trying(step)
    (had, has) = (holdings(school), holdings(next))
    found.cancels_makeup = not next.makeups_lost_since(school).is_empty()
    found.adds_chair = has.any(it => not had.has(it))
    found.removes_chair = had.any(it => not has.has(it))
  }

  if step.deed is :go_away | :come_back and found.refusal is none {
    next = school.after(step)
    found.cancels_makeup = not next.makeups_lost_since(school).is_empty()
    found.changes_several = changed_lessons(school, next, step.person).size > 1
    for (group, lesson) in school.sessions_during(step) {
      if step.deed is :go_away or group != school.groups.get(step.person) { continue }
      if school.chair_of(step.person, lesson)?.group == group { continue }
      alone = school.refusal(Step { ..step, deed: :take_back, group, lesson }) else continue
      is_back = next.chair_of(step.person, lesson)?.group == group
      if is_back { found.overcomes = alone } else { found.is_stopped_by = alone }
    }

    return found
  }

  // They have, or would then have, a colleague's seat in their own group.
  if found.refusal is none {
    found.is_borrowing_at_home = [copy school, school.after_trying(step)].any(it => {
      it.chair_of(step.person, step.lesson) is some(chair)
        and chair.holder != step.person
        and not chair.is_makeup
    })
  }

  found
}

pub fn changed_lessons(before: Model, after: Model, person: Int) -> List<Int> {
  lessons = List.filled_by(lesson_count, i => i + 1)
  lessons.filter(it => before.chair_of(person, it)?.group != after.chair_of(person, it)?.group)
}

fn holdings(school: Model) -> List<(Int, Int, Int)> {
  school.chairs.map(it => (it.group, it.lesson, it.holder))
}

// No session is shorter than half an hour.
table fit_of(break_minutes: Int) -> Fit {
  1..      => :apart
  0        => :touching
  -29..=-1 => :overlapping
  else     => :reversed
}
