// What an employee sees, read back from the page. school.tests has the schedule.
import calls { Seen }
import test_tabs { BrowserTab, css }
import server/scenarios { wait }
import ./main { play }
import ./people
import ./school { Employee, School, add_group, enrolled, open_school }

with scenarios

test "the first screen lists where each lesson will be, and what became of the earlier ones"
    with test_tabs {
  play(() => {
    school = open_school()
    school.bo.give_up(school.session(school.elm, 2))
    school.ann.book(school.session(school.elm, 2))
    school.ann.give_up(school.session(school.oak, 1))

    tab = school.ann.client.open_tab("/")
    expect tab.is_visible("Next: lesson 2, as a makeup")
    expect tab.texts(css(".coming small")) == [
      "Mon, Mar 1, 12:00–13:00 Oak",
      "Wed, Mar 10, 12:00–13:00 Elm",
      "Mon, Mar 15, 12:00–13:00 Oak",
    ]
    expect tab.texts(css(".coming .badge")) == ["Needs a makeup", "Makeup"]
    tab.close()

    wait(24h * 10)
    later = school.ann.client.open_tab("/")
    later.click("Earlier lessons (2)")
    expect later.is_visible("Next: lesson 3")
    expect later.texts(css(".past .badge")) == ["Missed", "Made up"]
  })
}

test "a newcomer sees nothing until they have a group, and hasn't missed what came before"
    with test_tabs {
  play(() => {
    school = open_school()
    wait(24h * 11)
    di = enrolled(school.teacher, "Di", none)
    tab = di.client.open_tab("/")
    expect tab.is_visible("Your lessons will be here once the teacher has put you in a group.")
    school.teacher.send(Server.people.set_group(di.id, school.oak))
    wait(5s)
    expect tab.texts(css(".coming strong")) == ["Lesson 3"] and tab.count(css("details")) == 0
  })
}

test "a session that's under way stays on the first screen, and can't be given up" with test_tabs {
  play(() => {
    school = open_school()
    wait(8h + 10m)
    tab = school.ann.client.open_tab("/")
    expect tab.is_visible("Now: lesson 1") and not tab.is_visible("Can't make it (lesson 1)")
  })
}

test "only a teacher sees someone else's lessons" {
  play(() => {
    school = open_school()
    expect school.al.client.send(Server.timetable.of(school.ann.id)) fails e
      and e.kind is :not_found
    expect school.teacher.send(Server.timetable.of(school.ann.id)).plans.size == 3
  })
}

fn open_lesson(employee: Employee, lesson: Int) -> BrowserTab {
  employee.client.open_tab("/people/{employee.id}/lessons/{lesson}")
}

test "Ann gives up her seat, sees just the sessions that keep her in order, and takes a chair"
    with test_tabs {
  play(() => {
    school = open_school()
    ash = add_group(school.teacher, "Ash", 2)
    enrolled(school.teacher, "Di", ash).give_up(school.session(ash, 2))
    school.bo.give_up(school.session(school.elm, 2))
    school.bea.give_up(school.session(school.elm, 2))
    school.cy.give_up(school.session(school.fir, 2))  // This is after her lesson 3.

    tab = school.ann.client.open_tab("/")
    tab.click("Can't make it (lesson 2)")
    tab.click("Give up my seat")
    expect tab.texts(css(".choice p")) == [
      "Tue, Mar 9, 12:00–13:00 Ash",
      "1 free chair",
      "Wed, Mar 10, 12:00–13:00 Elm",
      "2 free chairs",
    ]
    expect tab.texts(css(".limit")) == [
      "After your lesson 1 Mon, Mar 1, 12:00–13:00 Oak",
      "Before your lesson 3 Mon, Mar 15, 12:00–13:00 Oak",
    ]

    tab.click("Take a chair with Elm")
    expect tab.is_visible("Your makeup") and tab.texts(css(".choice .group-tag")) == ["Ash"]
    tab.click("Cancel this makeup")
    tab.click("Cancel it")
    tab.click("All my lessons")
    tab.click("See 2 choices (lesson 2)")
    tab.click("Take my seat back")
    expect tab.is_visible("Your regular seat")
  })
}

test "with nothing to choose, the screen says whether a chair could still come free"
    with test_tabs {
  play(() => {
    school = open_school()
    expect open_lesson(school.ann, 1)
      .has_text(css(".no-choice"), "One session would fit, but it has no free chair yet.")
    expect open_lesson(school.cy, 1)
      .has_text(css(".no-choice"), "2 sessions would fit, but none has a free chair yet.")
    wait(72h)
    expect open_lesson(school.cy, 1)
      .is_visible("No other group has lesson 1 at a time that would fit.")
  })
}

test "Bo can't take back a taken seat from a screen that still shows it free" with test_tabs {
  play(() => {
    school = open_school()
    elm = school.session(school.elm, 1)
    school.bo.give_up(elm)
    tab = open_lesson(school.bo, 1)
    tab.set_network(:offline)
    school.ann.book(elm)
    expect tab.is_visible("Your seat is still free.")
    tab.click("Take my seat back")
    tab.set_network(:ok)
    wait(15s)
    expect tab.has_text(css(".released"), "A colleague has taken this seat")
    expect not tab.is_visible("Take my seat back")
    expect school.ann.client.send(Server.timetable.mine()).plans[0].session == elm
  })
}

test "whoever loses the last chair is told, and keeps their own seat" with test_tabs {
  play(() => {
    school = open_school()
    school.bo.give_up(school.session(school.elm, 1))
    (ann, al) = (open_lesson(school.ann, 1), open_lesson(school.al, 1))
    al.set_network(:late_request(2s))
    al.click("Take a chair with Elm")
    ann.click("Take a chair with Elm")
    wait(5s)
    expect ann.is_visible("Your makeup") and al.is_visible("Your regular seat")
    expect al.is_visible("There's no free chair left in that session.")
  })
}

test "Bo's seat is taken, so he's offered Bea's in his own group, and it's a regular lesson"
    with test_tabs {
  play(() => {
    school = open_school()
    elm = school.session(school.elm, 1)
    school.bo.give_up(elm)
    tab = open_lesson(school.bo, 1)
    expect tab.has_text(css(".no-choice"), "2 sessions would fit")  // Oak and Fir
    school.ann.book(elm)
    wait(5s)
    expect tab.texts(css(".choice .group-tag")) == ["Oak"]

    school.bea.give_up(elm)
    wait(5s)
    expect tab.texts(css(".choice p")) == [
      "Mon, Mar 1, 12:00–13:00 Oak",
      "1 free chair",
      "Wed, Mar 3, 12:00–13:00 Elm Your own group",
      "1 free chair",
    ]

    tab.click("Take a chair with Elm")
    expect tab.is_visible("Your regular seat") and tab.is_visible("The chair is yours.")
    expect not tab.screen().lower_ascii().contains("makeup")
    expect tab.is_visible("If you can't come, free it for a colleague.")
    tab.click("All my lessons")
    expect tab.is_visible("Next: lesson 1") and tab.count(css(".coming .badge")) == 0
    tab.click("Can't make it (lesson 1)")
    tab.click("Give up my seat")
    expect school.list(school.elm, 1) == ["Ann"]
  })
}

test "Bo's own group counts as full if Al gets its last chair first" with test_tabs {
  play(() => {
    school = open_school()
    elm = school.displace_bo()
    tab = open_lesson(school.bo, 1)
    tab.set_network(:late_request(2s))
    tab.click("Take a chair with Elm")
    school.al.book(elm)
    wait(5s)
    expect tab.is_visible("There's no free chair left in that session.")
    expect school.list(school.elm, 1) == ["Al", "Ann"]
    expect school.bo.client.send(Server.timetable.mine()).plans[0].full_count == 2  // Elm and Fir
  })
}

// On March 4, Oak and Elm each have a free chair for lesson 2, and Cy has no seat for lesson 1.
fn leave_cy_one_session(school: School) {
  wait(72h)
  school.ann.give_up(school.session(school.oak, 2))
  school.bo.give_up(school.session(school.elm, 2))
  school.cy.give_up(school.session(school.fir, 1))
}

test "a chair that would cost Cy lesson 1 says so, and asks first, even of a teacher"
    with test_tabs {
  play(() => {
    school = open_school()
    leave_cy_one_session(school)
    tab = each(school.cy.client, school.teacher).open_tab("/people/{school.cy.id}/lessons/2")
    warning = "You could then no longer have lesson 1."
    expect tab.texts(css(".choice p")) == [
      "Mon, Mar 8, 12:00–13:00 Oak",
      "1 free chair",
      warning,
      "Wed, Mar 10, 12:00–13:00 Elm",
      "1 free chair",
    ]

    tab.click("Take a chair with Oak")
    expect tab.has_text(css("dialog"), warning)
    tab.click("Don't take it")
    expect school.list(school.oak, 2) == ["Al"] and school.list(school.fir, 2) == ["Cy"]
    tab.click("Take a chair with Oak")
    tab.click("Take it anyway")
    expect school.list(school.oak, 2) == ["Al", "Cy"] and school.list(school.fir, 2) == []
  })
}

test "a lesson isn't shut out while a session of it would fit, even a full one" with test_tabs {
  play(() => {
    school = open_school()
    school.ann.give_up(school.session(school.oak, 3))
    school.cy.give_up(school.session(school.fir, 2))
    tab = open_lesson(school.ann, 2)
    expect tab.texts(css(".choice p")) == ["Tue, Mar 16, 12:00–13:00 Fir", "1 free chair"]
    for group_id in [school.elm, school.fir] {
      school.teacher.send(Server.sessions.cancel(Seen.of(school.session(group_id, 3))))
    }

    wait(5s)
    expect tab.texts(css(".shuts-out")) == ["You could then no longer have lesson 3."]
  })
}

test "a press from a screen that had no warning yet is refused, and the next one asks"
    with test_tabs {
  play(() => {
    school = open_school()
    wait(72h)
    school.ann.give_up(school.session(school.oak, 2))
    school.cy.give_up(school.session(school.fir, 1))
    ash = add_group(school.teacher, "Ash", 5)
    tab = open_lesson(school.cy, 2)
    tab.set_network(:late_request(2s))
    tab.click("Take a chair with Oak")
    school.teacher.send(Server.sessions.cancel(Seen.of(school.session(ash, 1))))
    wait(5s)
    expect tab.is_visible("That chair would now rule out lesson 1. Choose it again to confirm.")
    expect school.list(school.oak, 2) == ["Al"]

    tab.set_network(:ok)
    wait(5s)
    tab.click("Take a chair with Oak")
    tab.click("Take it anyway")
    expect school.list(school.oak, 2) == ["Al", "Cy"]
  })
}

// Ann has no seat for lesson 2 or 3, and Ash has a free chair for lesson 1 on the 17th. The only
// session after that is Fir's lesson 3.
fn offer_ann_a_late_lesson_1(school: School) -> BrowserTab {
  ash = add_group(school.teacher, "Ash", 17)
  enrolled(school.teacher, "Di", ash).give_up(school.session(ash, 1))
  school.teacher.send(Server.sessions.cancel_from(Seen.of(school.session(ash, 2))))
  for lesson in 2..=3 { school.ann.give_up(school.session(school.oak, lesson)) }
  open_lesson(school.ann, 1)
}

test "agreeing to lose one lesson doesn't cover another that's shut out while the question is open"
    with test_tabs {
  play(() => {
    school = open_school()
    tab = offer_ann_a_late_lesson_1(school)
    tab.click("Take a chair with Ash")
    school.teacher.send(Server.sessions.cancel(Seen.of(school.session(school.fir, 3))))
    wait(5s)
    tab.click("Take it anyway")
    expect tab.is_visible(
      "That chair would now rule out lessons 2 and 3. Choose it again to confirm."
    )
  })
}

test "a choice names each lesson that it shuts out" with test_tabs {
  play(() => {
    school = open_school()
    tab = offer_ann_a_late_lesson_1(school)
    expect tab.texts(css(".shuts-out")) == ["You could then no longer have lesson 2."]
    school.teacher.send(Server.sessions.cancel(Seen.of(school.session(school.fir, 3))))
    wait(5s)
    expect tab.texts(css(".shuts-out")) == ["You could then no longer have lessons 2 and 3."]
  })
}

test "a makeup takes one chair, whatever the network does" with test_tabs {
  play(() => {
    school = open_school()
    school.bo.give_up(school.session(school.elm, 1))
    school.bea.give_up(school.session(school.elm, 1))
    tab = open_lesson(school.ann, 1)
    tab.set_network(each(:lost_request(1), :lost_reply(1), :repeat(5s)))
    tab.click("Take a chair with Elm")
    wait(45s)
    expect tab.is_visible("Your makeup") and open_lesson(school.al, 1).is_visible("1 free chair")
  })
}

test "the limits shown are the nearest lessons that the employee has a seat in" with test_tabs {
  play(() => {
    school = open_school()
    tab = open_lesson(school.ann, 3)
    expect tab.texts(css(".limit strong")) == ["After your lesson 2"]
    expect open_lesson(school.ann, 1).texts(css(".limit strong")) == ["Before your lesson 2"]
    school.ann.give_up(school.session(school.oak, 2))
    wait(5s)
    expect tab.texts(css(".limit strong")) == ["After your lesson 1"]
  })
}

test "a teacher books a makeup for an employee, from the session's list" with test_tabs {
  play(() => {
    school = open_school()
    school.bo.give_up(school.session(school.elm, 1))
    tab = school.teacher.open_tab("/groups/{school.oak}/lessons/1")
    tab.click("Ann")
    expect tab.is_visible("You're acting for Ann, and this is what they see.")
    tab.click("Take a chair with Elm")
    expect school.list(school.elm, 1) == ["Ann", "Bea"] and school.list(school.oak, 1) == ["Al"]
  })
}
