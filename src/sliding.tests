// Postponing. school.tests has the schedule.
import calls { Edit, Seen }
import random
import test_tabs { css }
import time
import server/scenarios { kill, start, wait }
import ./closures { Closing }
import ./dates { closing, in_a, in_b, march, noon }
import ./groups
import ./main { play }
import ./rosters
import ./school { School, add_pine, enrolled, open_school }
import ./screens { oak_held_again, outdated }

with scenarios

test "a postponed lesson takes its group's next slot, with that one's times and room" {
  play(() => {
    school = open_school()
    pine = add_pine(school)
    school.postpone(pine, 2)
    expect school.slots(pine) == [in_a(1), in_a(8), in_b(11), in_a(15)]
    school.postpone(pine, 4)  // The lost slot is still one of those that repeat.
    expect school.slots(pine) == [in_a(1), in_a(8), in_b(11), in_b(18)]
    expect school.slots(school.oak) == [march(1), march(8), march(15)]
  })
}

test "a postponement is refused if the clocks skip the slot that would repeat" {
  play(() => {
    school = open_school()
    owls = school.teacher.send(Server.groups.add("Owls"))
    school.teacher.send(Server.sessions.add(owls, 1, none, march(7, hour: 2), []))
    expect school.postpone(owls, 1) fails e
      and e.message == "The clocks skip that time on Sun, Mar 14."
  })
}

test "a seat that was given up stays given up, and its holder is told of that session too" {
  play(() => {
    school = open_school()
    school.bo.give_up(school.session(school.elm, 2))
    school.postpone(school.elm, 2)
    expect school.list(school.elm, 2) == ["Bea"]
    expect school.bo.notices() == [
      "Lesson 2 with Elm on Wed, Mar 10 is postponed. Lesson 2 with Elm, which you're away from, is now on Wed, Mar 17, 12:00–13:00. Your lesson 3 with Elm is now on Wed, Mar 24, 12:00–13:00. Check the dates of your later lessons too.",
    ]
  })
}

test "the teacher sees each new slot first, and again if one changes before they confirm"
    with test_tabs {
  play(() => {
    school = open_school()
    pine = add_pine(school)
    tab = school.teacher.open_tab("/groups/{pine}/lessons/3")
    tab.click("Change")
    tab.click("Postpone this session")
    expect tab.texts(css("dialog td")) == [
      "Pine", "3", "Thu, Mar 11, 2027", "9:00–10:00", "B",
      "Pine", "4", "Mon, Mar 15, 2027", "12:00–13:00", "A",
    ]

    _ = school.teacher.send(Server.sessions.change(pine, 4, Edit.of(in_b(11), in_b(12))))
    tab.click("Postpone")
    expect tab.is_visible(outdated)
    expect tab.texts(css("dialog td:nth-child(3)")) == ["Fri, Mar 12, 2027", "Mon, Mar 15, 2027"]
    expect school.slots(pine) == [in_a(1), in_b(4), in_a(8), in_b(12)]

    tab.click("Postpone")
    expect tab.is_visible("Fri, Mar 12, 9:00–10:00 · B") and tab.count(css("dialog")) == 0
  })
}

test "a makeup that a postponement puts out of order is named first, and then canceled"
    with test_tabs {
  play(() => {
    school = open_school()
    school.bo.give_up(school.session(school.elm, 2))
    school.ann.book(school.session(school.elm, 2))
    tab = school.teacher.open_tab("/groups/{school.elm}/lessons/2")
    tab.click("Change")
    tab.click("Postpone this session")
    expect tab.texts(css("dialog h3")) == ["2 sessions move", "1 makeup is canceled"]
    expect tab.texts(css(".canceled li")) == ["Ann, lesson 2"]
    expect school.list(school.elm, 2) == ["Ann", "Bea"]

    tab.click("Postpone")
    expect school.list(school.elm, 2) == ["Bea"] and school.list(school.oak, 2) == ["Al"]
    expect school.ann.notices()
      == ["Lesson 2 with Elm on Wed, Mar 10 is postponed. Your makeup of lesson 2 is canceled."]
  })
}

test "a borrowed chair in one's own group is kept, as a regular lesson, over an earlier makeup" {
  play(() => {
    school = open_school()
    (elm, fir) = (school.session(school.elm, 2), school.session(school.fir, 1))
    school.bo.give_up(elm)
    school.ann.book(elm)
    school.bea.give_up(elm)
    school.bo.book(elm)
    school.cy.give_up(fir)
    school.bo.book(fir)
    school.postpone(school.fir, 1)  // to the 16th, which is still before Bo's lesson 3
    expect school.list(school.elm, 2) == ["Ann", "Bo"] and school.list(school.fir, 1) == []
  })
}

test "a session is offered for postponing until its day is over" with test_tabs {
  play(() => {
    school = open_school()
    (hours, is_offered) = each((19, true), (20, false))
    wait(1h * hours)
    tab = school.teacher.open_tab("/groups/{school.oak}/lessons/1")
    tab.click("Change")
    expect tab.is_visible("Postpone this session") == is_offered
    expect not tab.is_visible("Edit time or room")
  })
}

test "a session can't move once its group, or someone on its list, has started a later lesson" {
  play(() => {
    school = open_school()
    school.teacher.send(Server.sessions.cancel(Seen.of(school.session(school.elm, 1))))
    _ = school.teacher.send(Server.sessions.change(school.elm, 2, Edit.of(march(10), march(1, 13))))
    is_visiting = each(true, false)
    if is_visiting {
      school.bo.give_up(school.session(school.elm, 2))
      school.ann.book(school.session(school.elm, 2))
    } else {
      _ = school.teacher.send(
        Server.sessions.change(school.oak, 2, Edit.of(march(8), march(1, 13)))
      )
    }

    wait(8h + 50m)
    postponing = school.postponing(school.oak, 1)
    wait(10m)
    who = if is_visiting { "Ann" } else { "Oak" }
    reason = "{who} has started lesson 2, so lesson 1 with Oak can't move."
    expect school.teacher.send(postponing) fails e and e.message == reason
    expect school.close(closing(1)) fails e and e.message == reason
    expect school.session(school.oak, 1).slot == march(1)
  })
}

test "a list that had started loses those who have left its group, and gains those who have joined" {
  play(() => {
    school = open_school()
    wait(10h)
    school.set_group(school.ann, school.elm)
    school.set_group(school.bo, school.oak)
    school.postpone(school.oak, 1)
    list = school.teacher.send(Server.rosters.one(school.oak, 1))
    expect school.list(school.oak, 1) == ["Al", "Bo"] and list.away == [] and list.free_chairs == 0
    expect school.ann.notices()[1..] == [
      "Lesson 1 with Oak on Mon, Mar 1 is postponed. You're no longer on your former group's list for lesson 1.",
    ]
    school.ann.take_back(school.session(school.elm, 1))
  })
}

test "a visitor to it stays, unless they've changed group, and has their own seat if they joined" {
  play(() => {
    school = open_school()
    school.ann.give_up(school.session(school.oak, 1))
    school.cy.book(school.session(school.oak, 1))
    wait(10h)
    (group_id, stays, free_chairs) = each<(Text?, Bool, Int)>(
      (some(school.fir), true, 0),
      (some(school.oak), true, 1),
      (some(school.elm), false, 1),
      (none, false, 1),
    )
    school.set_group(school.cy, group_id)
    preview = school.teacher.send(Server.sessions.preview_postponing(school.oak, 1))
    expect preview.canceled.is_empty() == stays
    school.postpone(school.oak, 1)
    expect school.list(school.oak, 1).has("Cy") == stays
    expect school.teacher.send(Server.rosters.one(school.oak, 1)).free_chairs == free_chairs
  })
}

test "a newcomer whose makeup of that lesson is canceled starts out in their new seat" {
  play(() => {
    school = open_school()
    pine = add_pine(school)
    wait(10h)
    di = enrolled(school.teacher, "Di", pine)
    school.bo.give_up(school.session(school.elm, 1))
    di.book(school.session(school.elm, 1))

    // Her makeup moves to the 10th, and Pine's lesson 2 to the 8th.
    _ = school.close(closing(1, 3))
    expect school.list(pine, 1) == ["Di"] and school.list(school.elm, 1) == ["Bea"]
    expect di.notices().map(it => it.ends_with("Your makeup of lesson 1 is canceled.")) == [true]
  })
}

// It has nine lessons at noon, on Mondays and Thursdays from March 1.
fn add_long_pine(school: School) -> Text {
  pine = school.teacher.send(Server.groups.add("Pine"))
  school.teacher.send(Server.sessions.add(pine, 1, 9, march(1), [4]))
  pine
}

type Sequence = holiday_first | holiday_last | holiday_before_lessons

test "a holiday on a group's last Monday doesn't cost it its Mondays, whenever it's entered" {
  play(() => {
    (school, sequence) = (open_school(), each(Sequence.all))
    if sequence is :holiday_before_lessons { _ = school.close(closing(29)) }
    pine = add_long_pine(school)
    if sequence is :holiday_first { _ = school.close(closing(29)) }
    _ = school.close(closing(8, 21))
    if sequence is :holiday_last { _ = school.close(closing(29)) }
    expect school.slots(pine)[2..]
      == [march(22), march(25), noon(4, 1), noon(4, 5), noon(4, 8), noon(4, 12), noon(4, 15)]
  })
}

test "a last lesson that's postponed twice gets its weekday back, even after a restart" {
  play(() => {
    school = open_school()
    pine = add_long_pine(school)
    school.postpone(pine, 9)
    expect school.session(pine, 9).slot == noon(4, 1)
    kill()
    start([])
    school.postpone(pine, 9)
    expect school.session(pine, 9).slot == noon(4, 5)
  })
}

fn days_later(count: Int) -> time.Date { march(1).date.plus_days(count) else panic("no such day") }

// This knows nothing of last weeks or of repeats, only of what the group would expect.
test "whatever is closed or postponed, a group meets on each of its weekdays that's left to it" (
  seed: u32,
) {
  set_time_limit(5m)
  play(() => {
    school = open_school()
    var rng = random.new(seed), called_off = Set<time.Date>()
    weekdays: List<Int> = [1] + [2, 3, 4, 5, 6, 7].filter(_ => rng.chance(0.3))
    lesson_count = weekdays.size + rng.below(8)
    pine = school.teacher.send(Server.groups.add("Pine"))
    entered_at = rng.below(3)
    for turn in 0..12 {
      if turn == entered_at {
        also_on = weekdays.filter_map(it => sessions.Weekday.of(it))
        school.teacher.send(Server.sessions.add(pine, 1, lesson_count, march(1), also_on))
      } else if turn < entered_at or rng.chance(0.6) {
        // It's usually near the end of the schedule, where the repeats come from.
        end = school.slots(pine).last()?.date else days_later(10)
        first = max(1, end.day_number() - march(1).date.day_number() + 4 - rng.below(14))
        days = List.filled_by([1, 1, 2, 9][rng.below(4)], i => days_later(first + i))
        _ = school.close(Closing { first_day: days[0], last_day: days.last(), reason: "Holiday" })
        for day in days { _ = called_off.add(day) }
      } else {
        lesson = max(1, lesson_count - rng.below(4))
        _ = called_off.add(school.session(pine, lesson).slot.date)
        school.postpone(pine, lesson)
      }

      if turn < entered_at { continue }
      left = List
        .filled_by(365, i => days_later(i))
        .filter(day => weekdays.has(day.weekday()) and not called_off.has(day))
      expect school.slots(pine).map(it => it.date) == left[..lesson_count]
    }
  })
}

test "a session that's canceled or moved by hand leaves no slot behind" {
  play(() => {
    school = open_school()
    pine = add_long_pine(school)
    if each(false, true) {
      // A slot that's given back is like any other.
      school.postpone(pine, 8)
      for (lesson, from, to) in [(8, march(29), march(25)), (9, noon(4, 1), march(29))] {
        _ = school.teacher.send(Server.sessions.change(pine, lesson, Edit.of(from, to)))
      }
    }

    is_canceled = each(false, true)
    if is_canceled {
      school.teacher.send(Server.sessions.cancel(Seen.of(school.session(pine, 8))))
    } else {
      _ = school.teacher.send(Server.sessions.change(pine, 8, Edit.of(march(25), march(26))))
    }

    school.postpone(pine, 9)
    expect school.session(pine, 9).slot == if is_canceled { noon(4, 5) } else { noon(4, 2) }
  })
}

test "a closed day that a run skips repeats, and one that the teacher steps over by hand doesn't" {
  play(() => {
    school = open_school()
    _ = school.close(closing(8))
    pine = school.teacher.send(Server.groups.add("Pine"))
    is_one_run = each(true, false)
    if is_one_run {
      school.teacher.send(Server.sessions.add(pine, 1, 3, march(1), [4]))
    } else {
      school.teacher.send(Server.sessions.add(pine, 1, 2, march(1), [4]))
      school.teacher.send(Server.sessions.add(pine, 3, none, march(11), []))
    }

    expect school.slots(pine) == [march(1), march(4), march(11)]
    school.postpone(pine, 3)
    expect school.session(pine, 3).slot == if is_one_run { march(15) } else { march(18) }
  })
}

test "canceling sessions doesn't forget the slots that were lost among them" {
  play(() => {
    school = open_school()
    _ = school.close(closing(29))
    pine = school.teacher.send(Server.groups.add("Pine"))
    school.teacher.send(Server.sessions.add(pine, 1, 5, march(1), []))
    school.teacher.send(Server.sessions.cancel_from(Seen.of(school.session(pine, 1))))
    school.teacher.send(Server.sessions.add(pine, 1, 5, march(2), []))

    shown = school.teacher.send(Server.sessions.preview_postponing(pine, 5))
    expect shown.moved.map(it => (it.lesson, it.slot)) == [(5, noon(4, 5))]
    school.teacher.send(Server.sessions.postpone(Seen.of(school.session(pine, 5)), shown.digest))
    expect school.slots(pine) == [march(2), march(9), march(16), march(23), noon(4, 5)]
  })
}

test "a lost slot repeats with its own times and room, unless a session has overlapped it" {
  play(() => {
    school = open_school()
    pine = add_pine(school)
    school.postpone(pine, 4)
    is_overlapped = each(false, true)
    late = Slot { ..in_b(11), start: time.TimeOfDay.of(9, 30, 0) else panic("no such time") }
    if is_overlapped {
      _ = school.teacher.send(Server.sessions.change(pine, 3, Edit.of(in_a(8), late)))
    }

    school.postpone(pine, 4)
    expect school.session(pine, 4).slot
      == if is_overlapped { Slot { ..late, date: march(18).date } } else { in_b(18) }
  })
}

test "a postponement that's confirmed after its lesson has started is shown again, with a warning"
    with test_tabs {
  play(() => {
    school = open_school()
    wait(7h + 55m)
    tab = school.teacher.open_tab("/groups/{school.oak}/lessons/1")
    tab.click("Change")
    tab.click("Postpone this session")
    expect not tab.screen().contains("held again")
    wait(10m)
    tab.click("Postpone")
    expect school.slots(school.oak) == [march(1), march(8), march(15)]
    expect tab.is_visible(outdated) and tab.is_visible(oak_held_again)
    tab.click("Postpone")
    expect school.slots(school.oak) == [march(8), march(15), march(22)]
  })
}
