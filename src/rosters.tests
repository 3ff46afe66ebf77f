// The teacher's lists, read back from the page. school.tests has the schedule.
import test_tabs { css }
import server/scenarios { wait }
import ./main { play }
import ./people
import ./school { enrolled, open_school }
import ./timetable

with scenarios, test_tabs

test "a session's list has its visitors in place of its absentees, and follows their changes" {
  play(() => {
    school = open_school()
    (oak, elm) = (school.session(school.oak, 1), school.session(school.elm, 1))
    _ = (enrolled(school.teacher, "Fay", school.elm), enrolled(school.teacher, "Ed", school.elm))
    tab = school.teacher.open_tab("/groups/{school.elm}/lessons/1")
    expect tab.texts(css(".attending a")) == ["Bea", "Bo", "Ed", "Fay"]

    school.bo.give_up(elm)
    school.ann.book(elm)
    school.bea.book(oak)
    wait(5s)
    expect tab.texts(css(".stats dd")) == ["3", "1", "2", "1"]
    expect tab.texts(css(".attending a")) == ["Ann", "Ed", "Fay"]
    expect tab.texts(css(".attending small")) == ["In Bo's seat, from Oak"]
    expect tab.texts(css(".absent a")) == ["Bea", "Bo"]
    expect tab.texts(css(".absent small"))
      == ["Instead: Mon, Mar 1, 12:00–13:00 Oak", "No makeup booked"]

    school.ann.give_up(elm)
    wait(5s)
    expect tab.texts(css(".stats dd")) == ["2", "0", "2", "2"]
    expect school.bo.client.send(Server.rosters.one(school.elm, 1)) fails e and e.kind is :forbidden
  })
}

test "someone in a colleague's seat in their own group is listed once, and stays if theirs comes free" {
  play(() => {
    school = open_school()
    elm = school.displace_bo()
    school.bo.book(elm)
    tab = school.teacher.open_tab("/groups/{school.elm}/lessons/1")
    expect tab.texts(css(".stats dd")) == ["2", "1", "1", "0"]
    expect tab.texts(css(".attending a")) == ["Ann", "Bo"]
      and tab.texts(css(".absent a")) == ["Bea"]
    expect tab.texts(css(".attending small")) == ["In Bo's seat, from Oak", "In Bea's seat"]
    expect tab.texts(css(".attending .badge")) == ["Makeup"]
    expect school.bea.take_back(elm) fails e
      and e.message.contains("A colleague has taken this seat")

    school.ann.give_up(elm)
    wait(5s)
    expect tab.texts(css(".stats dd")) == ["1", "0", "1", "1"]
    expect tab.texts(css(".attending small")) == ["In Bea's seat"]
    expect school.teacher.open_tab("/week").texts(css(".count"))[1] == "1 on the list, 1 free"
    choices = school.bea.client.send(Server.timetable.mine()).plans[0].choices
    expect choices.filter(it => it.session == elm).map(it => it.free_chairs) == [1]

    school.bea.book(elm)
    wait(5s)
    expect tab.texts(css(".stats dd")) == ["2", "0", "0", "0"]
    expect tab.texts(css(".attending a")) == ["Bea", "Bo"]
    expect tab.texts(css(".attending small")) == ["In Bo's seat", "In Bea's seat"]
  })
}

test "a later change of group doesn't change which seats on a past list were makeups" {
  play(() => {
    school = open_school()
    elm = school.displace_bo()
    school.bo.book(elm)
    wait(72h)
    school.teacher.send(Server.people.set_group(school.ann.id, school.elm))
    school.teacher.send(Server.people.set_group(school.bo.id, school.oak))
    list = school.teacher.send(Server.rosters.one(school.elm, 1))
    expect list.attending.map(it => it.visit?.is_makeup) == [some(true), some(false)]

    school.teacher.send(Server.rosters.mark_present(school.bo.id, Seen.of(elm)))
    tab = school.teacher.open_tab("/groups/{school.elm}/lessons/1")
    tab.click("Mark Bo absent")
    expect tab.is_visible("They're in a colleague's seat, and can't be put back in it.")
    tab.click("Yes, absent")
    expect tab.texts(css(".absent a")) == ["Bea", "Bo"]
  })
}

test "someone whom the teacher marks absent can make the lesson up" {
  play(() => {
    school = open_school()
    (oak, elm) = (school.session(school.oak, 1), school.session(school.elm, 1))
    school.bo.give_up(elm)
    expect school.teacher.send(Server.rosters.mark_absent(school.ann.id, Seen.of(oak))) fails e
      and e.message == "That session hasn't started yet."

    wait(24h)
    tab = school.teacher.open_tab("/groups/{school.oak}/lessons/1")
    tab.click("Mark Al absent")
    tab.click("Mark Ann absent")
    tab.click("Mark Al present")
    expect tab.texts(css(".attending a")) == ["Al"]
    school.ann.book(elm)
    expect school.teacher.send(Server.rosters.mark_present(school.ann.id, Seen.of(oak))) fails e
      and e.message == "They have this lesson with another group."
    expect school.teacher.send(Server.rosters.mark_present(school.bo.id, Seen.of(elm))) fails e
      and e.message.contains("A colleague has taken this seat")
  })
}

test "someone can be marked present once the session has started, even if they've since left" {
  play(() => {
    school = open_school()
    oak = school.session(school.oak, 1)
    marking = Server.rosters.mark_present(school.ann.id, Seen.of(oak))
    school.ann.give_up(oak)
    expect school.teacher.send(marking) fails e and e.message == "That session hasn't started yet."

    wait(24h)
    school.teacher.send(Server.people.set_group(school.ann.id, none))
    school.teacher.send(marking)
    expect school.list(school.oak, 1) == ["Al", "Ann"]
  })
}

test "someone who changes group stays on past lists, and doesn't repeat a lesson" {
  play(() => {
    school = open_school()
    wait(24h)
    school.teacher.send(Server.people.set_group(school.ann.id, school.elm))
    expect school.list(school.oak, 1) == ["Al", "Ann"] and school.list(school.oak, 2) == ["Al"]
    expect school.list(school.elm, 1) == ["Bea", "Bo"]
    expect school.list(school.elm, 2) == ["Ann", "Bea", "Bo"]
  })
}

test "a visitor keeps the seat of someone who leaves, and it goes when they cancel" {
  play(() => {
    school = open_school()
    elm = school.session(school.elm, 1)
    school.bo.give_up(elm)
    school.ann.book(elm)
    school.teacher.send(Server.people.set_disabled(school.bo.id, true))
    tab = school.teacher.open_tab("/groups/{school.elm}/lessons/1")
    expect tab.texts(css(".attending small")) == ["In a former member's seat, from Oak"]
    expect tab.texts(css(".stats dd")) == ["2", "1", "0", "0"]
    expect school.list(school.elm, 2) == ["Bea"]
    school.ann.give_up(elm)
    expect school.al.book(elm) fails e and e.message.contains("no free chair")
  })
}

test "leaving a group and rejoining it doesn't get a taken seat back" {
  play(() => {
    school = open_school()
    elm = school.session(school.elm, 1)
    school.bo.give_up(elm)
    school.ann.book(elm)
    school.teacher.send(Server.people.set_group(school.bo.id, none))
    school.teacher.send(Server.people.set_group(school.bo.id, school.elm))
    expect school.list(school.elm, 1) == ["Ann", "Bea"]
      and school.list(school.elm, 2) == ["Bea", "Bo"]
  })
}

test "someone whose invitation is withdrawn stays on past lists, and their coming chairs go" {
  play(() => {
    school = open_school()
    dee_id = school.invite_to(school.oak, "Dee", "dee@example.com")
    wait(10h)
    school.teacher.send(Server.people.withdraw(dee_id))
    expect school.list(school.oak, 1) == ["Al", "Ann", "Dee"]
    expect school.list(school.oak, 2) == ["Al", "Ann"] and school.free_chairs(school.oak, 2) == 0
    expect school.teacher.open_tab("/people").texts(css("td a"))
      == ["Admin", "Al", "Ann", "Bea", "Bo", "Cy"]
  })
}

test "a list and a group's members are in the order of their names, whatever the case or accents" {
  play(() => {
    school = open_school()
    for at, name in ["Fatima", "Émile", "eva"] {
      _ = school.invite_to(school.fir, name, "newcomer{at}@example.com")
    }

    in_order: List<Text> = ["Cy", "Émile", "eva", "Fatima"]
    tab = school.teacher.open_tab("/groups/{school.fir}")
    expect tab.texts(css(".members a")) == in_order
    tab.click("Lesson 1")
    expect tab.texts(css(".attending a")) == in_order
  })
}
