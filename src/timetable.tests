// What an employee sees, read back from the page. school.tests has the schedule.
import test_tabs { css }
import server/scenarios { wait }
import ./main { play }
import ./people
import ./school { enrolled, open_school }

with scenarios

test "the first screen lists where each lesson will be, and what became of the earlier ones"
    with test_tabs {
  play(() => {
    school = open_school()
    school.bo.give_up(school.session(school.elm, 2))
    school.ann.book(school.session(school.elm, 2))
    school.ann.give_up(school.session(school.oak, 1))

    tab = school.ann.client.open_tab("/")
    expect tab.is_visible("Next: lesson 2, as a makeup")
    expect tab.texts(css(".coming small")) == [
      "Mon, Mar 1, 12:00–13:00 Oak",
      "Wed, Mar 10, 12:00–13:00 Elm",
      "Mon, Mar 15, 12:00–13:00 Oak",
    ]
    expect tab.texts(css(".coming .badge")) == ["Needs a makeup", "Makeup"]
    tab.close()

    wait(24h * 10)
    later = school.ann.client.open_tab("/")
    later.click("Earlier lessons (2)")
    expect later.is_visible("Next: lesson 3")
    expect later.texts(css(".past .badge")) == ["Missed", "Made up"]
  })
}

test "a newcomer sees nothing until they have a group, and hasn't missed what came before"
    with test_tabs {
  play(() => {
    school = open_school()
    wait(24h * 11)
    di = enrolled(school.teacher, "Di", none)
    tab = di.client.open_tab("/")
    expect tab.is_visible("Your lessons will be here once the teacher has put you in a group.")
    school.teacher.send(Server.people.set_group(di.id, school.oak))
    wait(5s)
    expect tab.texts(css(".coming strong")) == ["Lesson 3"] and tab.count(css("details")) == 0
  })
}

test "only a teacher sees someone else's lessons" {
  play(() => {
    school = open_school()
    expect school.al.client.send(Server.timetable.of(school.ann.id)) fails e
      and e.kind is :not_found
    expect school.teacher.send(Server.timetable.of(school.ann.id)).plans.size == 3
  })
}
