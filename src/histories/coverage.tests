// Without these, a change to the drawing could leave the tests in src/histories.tests with nothing
// to find.
import ../model { Deed, Refusal, Step }
import ./cases { Case, case_of }
import ./drawing {
  Turn, draw_busy_history, draw_everyday_history, draw_stormy_history, draw_vacation_history,
  replay,
}

// Every turn of the histories for the first `count` seeds.
fn turns_of(draw: fn(Int) -> List<Step> fails Refusal, count: Int) -> List<Turn> {
  var turns = List<Turn>()
  for seed in 0..count { turns.append(replay(draw(seed))) }
  turns
}

fn cases_in(turns: [Turn]) -> List<Case> {
  Set.of(turns.map(it => case_of(it.before, it.step))).keys()
}

test "the everyday histories reach the cases that matter" {
  set_time_limit(2m)
  turns = turns_of(draw_everyday_history, 30)
  reached =
    cases_in(turns.filter(it => it.after != it.before or it.before.refusal(it.step) is not none))
  wanted: List<Case> = [
    Case { deed: :book, fit: :touching },
    Case { deed: :book, fit: :apart, shuts_out: true },
    Case { deed: :book, refusal: :out_of_order, fit: :overlapping },
    Case { deed: :book, refusal: :in_callers_seat },
    Case { deed: :book, refusal: :not_their_lessons },
    Case { deed: :book, refusal: :own_seat_not_taken },
    Case { deed: :book, fit: :apart, is_borrowing_at_home: true },
    Case { deed: :give_up, is_borrowing_at_home: true },
    Case { deed: :join, is_borrowing_at_home: true },
    Case { deed: :give_up, refusal: :in_callers_seat },
    Case { deed: :take_back, refusal: :in_callers_seat },
    Case { deed: :take_back, refusal: :seat_taken },
    Case { deed: :take_back, refusal: :out_of_order },
    Case { deed: :mark_absent, refusal: :in_callers_seat },
    Case { deed: :mark_present, refusal: :seat_taken },
    Case { deed: :mark_present, refusal: :out_of_order },
    Case { deed: :add, refusal: :out_of_order },
    Case { deed: :move, refusal: :out_of_order },
    Case { deed: :postpone, cancels_makeup: true },
  ]
  expect wanted.filter(it => not reached.has(it)) == []
  expect Deed.all.filter(deed => not reached.any(it => it.deed == deed and it.refusal is none))
    == [:go_away, :come_back, :close, :reopen]
}

test "the busy histories hold mail back, and then send some and drop some" {
  var were_sent = List<Bool>()
  for Turn { before, after, .. } in turns_of(draw_busy_history, 12) {
    for interest in before.owed.keys().filter(it => not after.owed.has(it)) {
      were_sent.push(after.mailed_since(before).has(interest))
    }
  }

  expect were_sent.count(it => it) >= 24 and were_sent.count(it => not it) >= 24
}

test "the histories have people leave a chair that they could be offered, at once or later" {
  set_time_limit(2m)
  var deeds = Set<Deed>(), held_count = 0
  turns = turns_of(draw_busy_history, 12) + turns_of(draw_vacation_history, 12)
  for Turn { before, step, after } in turns {
    for (group, lesson, _) in before.places_of(step.person) {
      was_full = before.chairs_in(group, lesson).all(it => it.occupant is not none)
      is_borrowed = before.chair_of(step.person, lesson)?.holder != step.person
      if was_full
          and is_borrowed
          and step.caller != step.person
          and after.could_use((step.person, group, lesson)) {
        _ = deeds.add(step.deed)
      }
    }

    held_count += before.owed.keys().count(it => after.chair_of(it.0, it.2)?.group == it.1)
  }

  expect deeds.has(:give_up) and deeds.has(:go_away) and held_count >= 24
}

test "the stormy histories cancel makeups, catch lists up, and meet each refusal" {
  set_time_limit(2m)
  reached = cases_in(turns_of(draw_stormy_history, 30))
    .map(it => Case { ..it, is_borrowing_at_home: false })
  var wanted: List<Case> = [
    Case { deed: :add, refusal: :closed },
    Case { deed: :move, refusal: :closed },
    Case { deed: :reopen },
  ]
  for deed in [Deed.close, :postpone] {
    wanted.extend([
      Case { deed, cancels_makeup: true },
      Case { deed, adds_chair: true },
      Case { deed, removes_chair: true },
      Case { deed, cancels_makeup: true, adds_chair: true, removes_chair: true },
      Case { deed, refusal: :earlier_day },
      Case { deed, refusal: :later_lesson_started },
    ])
  }

  expect wanted.filter(it => not reached.has(it)) == []
}

test "the vacation histories meet each thing that's in the way of coming back, and each refusal" {
  set_time_limit(2m)
  reached = cases_in(turns_of(draw_vacation_history, 20))
  for deed in [Deed.go_away, :come_back] {
    expect reached.has(Case { deed, cancels_makeup: true, changes_several: true })
    expect reached.has(Case { deed, refusal: :backward_days })
    expect reached.has(Case { deed, refusal: :not_their_lessons })
  }

  expect reached.has(Case { deed: :go_away, refusal: :in_callers_seat })
  expect [Refusal.seat_taken, :out_of_order].filter(
    it => not reached.any(found => found.overcomes == it)
  ) == []
  stoppers = [Refusal.seat_taken, :out_of_order, :started, :in_callers_seat]
  expect stoppers.filter(it => not reached.any(found => found.is_stopped_by == it)) == []
}
