// Postponing. school.tests has the schedule.
import calls { Edit }
import test_tabs { css }
import server/scenarios
import ./main { play }
import ./notices { notices_of }
import ./school { School, open_school }
import ./sessions { march }
import ./groups

with scenarios

pub const outdated = "Nothing was changed, since the preview was out of date. Check the new one."

pub fn in_a(day: Int) -> Slot { Slot { ..march(day), room: "A" } }
pub fn in_b(day: Int) -> Slot { Slot { ..march(day, hour: 9), room: "B" } }

// Pine meets on Mondays at 12:00 in A, and on Thursdays at 9:00 in B.
pub fn add_pine(school: School) -> Text {
  pine = school.teacher.send(Server.groups.add("Pine"))
  for at, slot in [in_a(1), in_b(4), in_a(8), in_b(11)] {
    school.teacher.send(Server.sessions.add(pine, at + 1, none, slot, []))
  }

  pine
}

test "a postponed lesson takes its group's next slot, with that one's times and room" {
  play(() => {
    school = open_school()
    pine = add_pine(school)
    school.postpone(pine, 2)
    expect school.slots(pine) == [in_a(1), in_a(8), in_b(11), in_a(15)]
    school.postpone(pine, 4)  // The lost slot is still one of those that repeat.
    expect school.slots(pine) == [in_a(1), in_a(8), in_b(11), in_b(18)]
    expect school.slots(school.oak) == [march(1), march(8), march(15)]
  })
}

test "a postponement is refused if the clocks skip the slot that would repeat" {
  play(() => {
    school = open_school()
    owls = school.teacher.send(Server.groups.add("Owls"))
    school.teacher.send(Server.sessions.add(owls, 1, none, march(7, hour: 2), []))
    expect school.postpone(owls, 1) fails e
      and e.message == "The clocks skip that time on Sun, Mar 14."
  })
}

test "a seat that was given up stays given up, and its holder is told of that session too" {
  play(() => {
    school = open_school()
    school.bo.give_up(school.session(school.elm, 2))
    school.postpone(school.elm, 2)
    expect school.list(school.elm, 2) == ["Bea"]
    expect notices_of(school.bo) == [
      "Lesson 2 with Elm on Wed, Mar 10 is postponed. Lesson 2 with Elm, which you're away from, is now on Wed, Mar 17, 12:00–13:00. Your lesson 3 with Elm is now on Wed, Mar 24, 12:00–13:00. Check the dates of your later lessons too.",
    ]
  })
}

test "the teacher sees each new slot first, and again if one changes before they confirm"
    with test_tabs {
  play(() => {
    school = open_school()
    pine = add_pine(school)
    tab = school.teacher.open_tab("/groups/{pine}/lessons/3")
    tab.click("Change")
    tab.click("Postpone this session")
    expect tab.texts(css("dialog td")) == [
      "Pine", "3", "Thu, Mar 11, 2027", "9:00–10:00", "B",
      "Pine", "4", "Mon, Mar 15, 2027", "12:00–13:00", "A",
    ]

    _ = school.teacher.send(Server.sessions.change(pine, 4, Edit.of(in_b(11), in_b(12))))
    tab.click("Postpone")
    expect tab.is_visible(outdated)
    expect tab.texts(css("dialog td:nth-child(3)")) == ["Fri, Mar 12, 2027", "Mon, Mar 15, 2027"]
    expect school.slots(pine) == [in_a(1), in_b(4), in_a(8), in_b(12)]

    tab.click("Postpone")
    expect tab.is_visible("Fri, Mar 12, 9:00–10:00 · B") and tab.count(css("dialog")) == 0
  })
}

test "a makeup that a postponement puts out of order is named first, and then canceled"
    with test_tabs {
  play(() => {
    school = open_school()
    school.bo.give_up(school.session(school.elm, 2))
    school.ann.book(school.session(school.elm, 2))
    tab = school.teacher.open_tab("/groups/{school.elm}/lessons/2")
    tab.click("Change")
    tab.click("Postpone this session")
    expect tab.texts(css("dialog h3")) == ["1 makeup is canceled", "2 sessions move"]
    expect tab.texts(css(".canceled li")) == ["Ann, lesson 2"]
    expect school.list(school.elm, 2) == ["Ann", "Bea"]

    tab.click("Postpone")
    expect school.list(school.elm, 2) == ["Bea"] and school.list(school.oak, 2) == ["Al"]
    expect notices_of(school.ann)
      == ["Lesson 2 with Elm on Wed, Mar 10 is postponed. Your makeup of lesson 2 is canceled."]
  })
}

test "a borrowed chair in one's own group is kept, as a regular lesson, over an earlier makeup" {
  play(() => {
    school = open_school()
    (elm, fir) = (school.session(school.elm, 2), school.session(school.fir, 1))
    school.bo.give_up(elm)
    school.ann.book(elm)
    school.bea.give_up(elm)
    school.bo.book(elm)
    school.cy.give_up(fir)
    school.bo.book(fir)
    school.postpone(school.fir, 1)  // to the 16th, which is still before Bo's lesson 3
    expect school.list(school.elm, 2) == ["Ann", "Bo"] and school.list(school.fir, 1) == []
  })
}
