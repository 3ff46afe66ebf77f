// What people are told of a teacher's changes. school.tests has the schedule.
import calls { Edit, Seen }
import test_tabs { css }
import server/scenarios { wait }
import ../share/slots { Slot }
import ./account { signed_in }
import ./dates { march }
import ./mailboxes { mailbox, quiet_checkpoint }
import ./main { play }
import ./people { invited }
import ./rosters
import ./school { Employee, lend, open_school }
import ./seats
import ./sessions

with scenarios

test "a session's members and visitors are told when it changes, on the page and by mail"
    with test_tabs {
  play(() => {
    school = open_school()
    elm = school.session(school.elm, 1)
    school.bo.give_up(elm)
    school.ann.book(elm)
    since = quiet_checkpoint()
    _ = school.teacher.send(Server.sessions.change(school.elm, 1, Edit.of(march(3), march(4))))

    news = "Lesson 1 with Elm is now on Thu, Mar 4, 12:00–13:00."
    expect school.bo.notices() == [news] and school.al.notices().is_empty()
    expect mailbox("ann", since).newest_line().starts_with("Lesson 1 with Elm is now on Thu, Mar 4")

    tab = school.ann.client.open_tab("/")
    tab.click("Dismiss: Your regular group is now Oak.")
    expect tab.texts(css(".notice p")) == [news]
  })
}

test "nobody is told of a session that's saved unchanged, but a new room is news" {
  play(() => {
    school = open_school()
    lend(school.bo, school.ann, school.session(school.elm, 2))
    since = quiet_checkpoint()
    _ = school.teacher.send(Server.sessions.change(school.elm, 2, Edit.of(march(10), march(10))))
    wait(1m)
    expect since.outgoing_calls("MAIL").is_empty()
    for employee in [school.ann, school.al, school.bo, school.bea] {
      expect employee.notices() == []
    }

    in_room_b = Slot { ..march(10), room: "B" }
    _ = school.teacher.send(Server.sessions.change(school.elm, 2, Edit.of(march(10), in_room_b)))
    for employee in [school.ann, school.bo, school.bea] {
      expect employee.notices() == ["Lesson 2 with Elm is now on Wed, Mar 10, 12:00–13:00 · B."]
    }

    expect school.al.notices() == []
  })
}

test "each person is told once of a postponement, even a visitor to a later lesson" {
  play(() => {
    school = open_school()
    school.bo.give_up(school.session(school.elm, 3))
    school.ann.book(school.session(school.elm, 3))
    school.postpone(school.elm, 1)
    school.teacher.send(Server.sessions.cancel(Seen.of(school.session(school.elm, 3))))
    cause = "Lesson 1 with Elm on Wed, Mar 3 is postponed."
    rest = "12:00–13:00. Check the dates of your later lessons too."
    canceled = "Lesson 3 with Elm on Wed, Mar 24 is canceled."
    expect school.ann.notices()
      == ["{cause} Your lesson 3 with Elm is now on Wed, Mar 24, {rest}", canceled]
    expect school.bea.notices()
      == ["{cause} Your lesson 1 with Elm is now on Wed, Mar 10, {rest}", canceled]
  })
}

test "an employee is told what a teacher does with their seat" {
  play(() => {
    school = open_school()
    school.teacher.send(Server.seats.give_up(school.ann.id, Seen.of(school.session(school.oak, 1))))
    expect school.ann.notices()
      == ["The teacher has taken you off the list for lesson 1 with Oak on Mon, Mar 1."]
  })
}

test "an employee isn't told of a teacher's press that changed nothing" {
  play(() => {
    school = open_school()
    (oak, elm) = (school.session(school.oak, 1), school.session(school.elm, 1))
    school.bo.give_up(elm)
    school.ann.book(elm)
    wait(24h)
    (employee, call) = each(
      (school.bo, Server.seats.give_up(school.bo.id, Seen.of(elm))),
      (school.bea, Server.seats.take_back(school.bea.id, Seen.of(elm))),
      (school.ann, Server.seats.book_makeup(school.ann.id, Seen.of(elm))),
      (school.ann, Server.rosters.mark_absent(school.ann.id, Seen.of(oak))),
      (school.al, Server.rosters.mark_present(school.al.id, Seen.of(oak))),
    )
    school.teacher.send(call)
    expect employee.notices() == []
  })
}

test "someone who is taken out of their group is told that their makeups went too" {
  play(() => {
    school = open_school()
    school.teacher.send(
      each(
        Server.people.set_group(school.ann.id, none),
        Server.people.set_disabled(school.ann.id, true),
      )
    )
    school.teacher.send(Server.people.set_disabled(school.ann.id, false))
    expect Employee { id: school.ann.id, client: signed_in("ann") }.notices()
      == ["You're no longer in a group. Any makeups that you had booked are canceled."]
  })
}

test "a teacher who is taken out of their group hears of it by mail alone" with test_tabs {
  play(() => {
    (school, (tess, id)) = (open_school(), invited("tess", :teacher))
    school.teacher.send(Server.people.set_group(id, school.elm))
    since = quiet_checkpoint()
    school.teacher.send(Server.people.set_group(id, none))
    expect mailbox("tess", since).newest_line().starts_with("You're no longer in a group.")
    expect tess.open_tab("/").address() == "/week"
  })
}
