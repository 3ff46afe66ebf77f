// The teacher's first screen, read back from the page. school.tests has the schedule.
import test_tabs { css }
import server/scenarios { wait }
import ./account { signed_in }
import ./main { play }
import ./school { enrolled, open_school }

with scenarios, test_tabs

test "the week draws each session's chairs, and lists who still needs one" {
  play(() => {
    school = open_school()
    (oak, elm) = (school.session(school.oak, 2), school.session(school.elm, 2))
    _ = (enrolled(school.teacher, "Fay", school.elm), enrolled(school.teacher, "Ed", school.oak))
    school.bo.give_up(elm)
    school.ann.book(elm)
    school.al.give_up(oak)
    school.cy.give_up(school.session(school.fir, 3))

    tab = school.teacher.open_tab("/")
    expect tab.texts(css(".tile .group-tag")) == ["Oak", "Elm"]
    tab.click("Next week")
    expect tab.is_visible("Week of Mar 8, 2027")
    expect tab.texts(css(".tile .group-tag")) == ["Oak", "Fir", "Elm"]
    expect tab.texts(css(".day:nth-child(2) h3")) == ["Lesson 1"]
    expect tab.texts(css(".count"))
      == ["1 on the list, 2 free", "1 on the list", "3 on the list (1 makeup)"]
    expect (
      tab.count(css(".tile .regular")),
      tab.count(css(".tile .visitor")),
      tab.count(css(".tile .free")),
    ) == (4, 1, 2)
    expect tab.texts(css(".waiting a")) == ["Al, lesson 2", "Bo, lesson 2", "Cy, lesson 3"]
    expect tab.texts(css(".waiting .badge"))
      == ["Waiting for a chair", "A chair is free", "Waiting for a chair"]
  })
}

test "someone waits for a chair until the last session that would fit has started" {
  play(() => {
    school = open_school()
    school.cy.give_up(school.session(school.fir, 1))
    (delay, badge) = each((0h, "Waiting for a chair"), (57h, "No session fits"))
    wait(delay)  // The longer lasts until 13:00 on the 3rd.
    tab = school.teacher.open_tab("/week")
    expect tab.texts(css(".waiting a")) == ["Cy, lesson 1"]
    expect tab.texts(css(".waiting .badge")) == [badge]
  })
}

test "late on Sunday in Quebec it's still the same week, though it's Monday in UTC" {
  play(() => {
    wait(24h * 6 + 18h)
    tab = signed_in("admin").open_tab("/")
    expect tab.is_visible("Week of Mar 1, 2027")
      and tab.is_visible("There are no sessions this week.")
  })
}
