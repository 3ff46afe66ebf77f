// Entering, moving and canceling sessions. school.tests has the schedule.
import test_tabs { css }
import time
import server/scenarios { wait }
import ./account { signed_in }
import ./dates { march }
import ./main { play }
import ./school { open_school }

test "a run of lessons keeps its days and its hour when the clocks change"
    with scenarios, test_tabs {
  play(() => {
    teacher = signed_in("admin")
    tab = teacher.open_tab("/groups/{teacher.send(Server.groups.add("Oak"))}")
    expect tab.is_visible("This group has no sessions yet.")
    tab.click("Add sessions")
    tab.type("Last lesson", "4")
    tab.type("First date", "2027-03-11")
    tab.type("Starts", "08:30")
    tab.type("Ends", "10:00")
    tab.click("Tue")
    tab.click("Add to the schedule")

    // The form now suggests the next lesson, a week after the last.
    tab.click("Add sessions")
    tab.click("Add to the schedule")
    expect tab.texts(css("td:nth-child(2)"))
      == ["Thu, Mar 11", "Tue, Mar 16", "Thu, Mar 18", "Tue, Mar 23", "Tue, Mar 30"]
    expect tab.texts(css("td:nth-child(3)")).all(hours => hours == "8:30–10:00")
  })
}

test "a schedule shows the year of just the sessions outside Quebec's present one"
    with scenarios, test_tabs {
  play(() => {
    school = open_school()
    next_year = Slot { ..march(22), date: time.Date.of(2028, 3, 22) else panic("no such day") }
    school.teacher.send(Server.sessions.add(school.oak, 4, none, next_year, []))
    in_2027: List<Text> = ["Mon, Mar 1", "Mon, Mar 8", "Mon, Mar 15", "Wed, Mar 22, 2028"]
    expect dates_shown(school.oak) == in_2027

    wait(24h * 305 + 19h)  // until 23:00 on December 31, which is already 2028 in UTC
    expect dates_shown(school.oak) == in_2027
    wait(2h)
    expect dates_shown(school.oak)
      == ["Mon, Mar 1, 2027", "Mon, Mar 8, 2027", "Mon, Mar 15, 2027", "Wed, Mar 22"]
  })
}

fn dates_shown(group_id: Str) -> List<Text> {
  tab = signed_in("admin").open_tab("/groups/{group_id}")
  dates = tab.texts(css("td:nth-child(2)"))
  tab.close()
  dates
}

test "a run may end on the calendar's last day, but not go past it" with scenarios {
  play(() => {
    teacher = signed_in("admin")
    oak = teacher.send(Server.groups.add("Oak"))
    monday = Slot { ..march(1), date: time.Date.of(9999, 12, 27) else panic("no such day") }
    expect teacher.send(Server.sessions.add(oak, 1, 4, monday, [5, 1, 3, 3])) fails e
      and e.message == "That date is too far off."
    teacher.send(Server.sessions.add(oak, 1, 3, monday, [5, 1, 3, 3]))
    expect teacher.send(Server.sessions.of_group(oak)).map(it => it.slot.date.day) == [27, 29, 31]
  })
}

test "sessions that don't fit are refused with the reason, and none is added" with scenarios {
  play(() => {
    teacher = signed_in("admin")
    oak = teacher.send(Server.groups.add("Oak"))
    teacher.send(Server.sessions.add(oak, 3, none, march(15), []))

    mistakes: List<(Lesson, Lesson, Slot, Text)> = [
      (1, 3, march(1), "Oak already has a session for lesson 3."),
      (1, 2, march(9), "Lesson 2 has to come before this group's lesson 3."),
      (4, 4, march(15), "Lesson 4 has to come after this group's lesson 3."),
      (2, 1, march(2), "The last lesson can't be before the first."),
      (1, 1, march(1, hour: 3), "That time has already passed."),
      (1, 1, march(14, hour: 2), "The clocks skip that time on Sun, Mar 14."),
      (1, 1, Slot { ..march(2), end: march(2).start }, "A session has to end after it starts."),
    ]

    for (first, last, slot, reason) in mistakes {
      expect teacher.send(Server.sessions.add(oak, first, last, slot, [])) fails e
        and e.message == reason
    }

    expect teacher.send(Server.sessions.of_group(oak)).size == 1
  })
}

test "a session can't move to where it would put someone's makeup out of order"
    with scenarios, test_tabs {
  play(() => {
    school = open_school()
    elm = school.session(school.elm, 1)
    school.bo.give_up(elm)
    school.ann.book(elm)

    // Neither the makeup nor her next lesson may pass the other.
    sooner = Server.sessions.change(school.oak, 2, Edit.of(march(8), march(2)))
    expect school.teacher.send(sooner) fails e
      and e.message == "Ann has to have lesson 2 after lesson 1. Change their plans first."
    tab = school.teacher.open_tab("/groups/{school.elm}/lessons/1")
    tab.click("Change")
    tab.click("Edit time or room")
    tab.type("Date", "2027-03-08")
    tab.type("Starts", "11:00")
    tab.type("Ends", "12:01")
    tab.click("Save")
    expect tab.is_visible("Ann has to have lesson 1 before lesson 2. Change their plans first.")

    tab.type("Ends", "12:00")
    tab.type("Room", "4B")
    tab.click("Save")
    expect tab.is_visible("Mon, Mar 8, 11:00–12:00 · 4B")
    expect tab.texts(css(".attending a")) == ["Ann", "Bea"]
  })
}

test "a session can't be added where it would put a member's makeup out of order" with scenarios {
  play(() => {
    school = open_school()
    fir = school.session(school.fir, 1)
    school.teacher.send(Server.sessions.cancel_from(Seen.of(school.session(school.oak, 2))))
    school.cy.give_up(fir)
    school.ann.book(fir)  // This is on the 9th, and Oak has no next lesson yet.

    expect school.teacher.send(Server.sessions.add(school.oak, 2, 3, march(8), [])) fails e
      and e.message == "Ann has to have lesson 2 after lesson 1. Change their plans first."
    school.teacher.send(Server.sessions.add(school.oak, 2, 3, march(10), []))
    expect school.list(school.oak, 2) == ["Al", "Ann"]
  })
}

test "nobody books a session by a time that has since changed" with scenarios {
  play(() => {
    school = open_school()
    elm = school.session(school.elm, 1)
    school.bo.give_up(elm)
    _ = school.teacher.send(Server.sessions.change(school.elm, 1, Edit.of(march(3), march(4))))
    expect school.ann.book(elm) fails e and e.code == "changed_elsewhere"
    digest = school.teacher.send(Server.sessions.preview_postponing(school.elm, 1)).digest
    expect school.teacher.send(Server.sessions.postpone(Seen.of(elm), digest)) fails e
      and e.code == "changed_elsewhere"
  })
}

test "postponing moves a session and the later ones, unless its day is over"
    with scenarios, test_tabs {
  play(() => {
    school = open_school()
    tab = school.teacher.open_tab("/groups/{school.oak}/lessons/2")
    tab.click("Change")
    tab.click("Postpone this session")
    tab.click("Postpone")
    tab.close()
    wait(24h)
    expect school.postpone(school.oak, 1) fails e
      and e.message == "A session from an earlier day can't be postponed."
    expect school.teacher.send(Server.sessions.of_group(school.oak)).map(it => it.slot)
      == [march(1), march(15), march(22)]
  })
}

test "a canceled session loses its visitors, and its members keep their makeups"
    with scenarios, test_tabs {
  play(() => {
    school = open_school()
    (oak, elm) = (school.session(school.oak, 1), school.session(school.elm, 1))
    school.bo.give_up(elm)
    school.ann.book(elm)
    school.bo.book(oak)
    tab = school.teacher.open_tab("/groups/{school.elm}/lessons/1")
    tab.click("Change")
    tab.click("Cancel session")
    tab.click("Yes, cancel")
    expect tab.texts(css("td a")) == ["Lesson 2", "Lesson 3"]
    expect school.al.book(elm) fails e and e.message == "That session isn't on the schedule."

    school.teacher.send(Server.sessions.add(school.elm, 1, none, march(4), []))
    expect school.list(school.elm, 1) == ["Bea"] and school.list(school.oak, 1) == ["Al", "Bo"]
  })
}

test "a run of sessions can be canceled at once and entered again, and the group is told"
    with scenarios, test_tabs {
  play(() => {
    school = open_school()
    wait(24h)
    expect school.teacher.send(
      Server.sessions.cancel_from(Seen.of(school.session(school.oak, 1)))
    ) fails e and e.message.contains("one at a time")
    tab = school.teacher.open_tab("/groups/{school.oak}/lessons/2")
    tab.click("Change")
    tab.click("Cancel this and later sessions")
    tab.click("Yes, cancel")
    expect tab.texts(css("td a")) == ["Lesson 1"]
    tab.click("Groups")
    expect tab.texts(css(".tile p"))
      == ["2 members · 1 session", "2 members · 3 sessions", "1 member · 3 sessions"]

    school.teacher.send(Server.sessions.add(school.oak, 2, 3, march(9), []))
    expect school.ann.client.send(Server.notices.mine())[1..].map(it => it.text) == [
      "Oak's sessions from lesson 2 on are canceled.",
      "Your group now has lessons 2 to 3, starting Tue, Mar 9.",
    ]
  })
}
