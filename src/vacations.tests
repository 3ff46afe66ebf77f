// Being away for several days, and coming after all. school.tests has the schedule.
import calls { Edit, Seen }
import tasks
import test_tabs { css }
import server/scenarios { wait }
import ../share/slots { Slot }
import ./dates { in_march, march }
import ./mailboxes { mailbox, quiet_checkpoint }
import ./main { play }
import ./people { invited }
import ./school { Employee, School, enrolled, lend, open_school }
import ./screens { press_for, report }
import ./seats
import ./timetable

with scenarios

fn reasons(outcome: Outcome) -> List<(Int, Text)> {
  outcome.refusals.map(it => (it.session.lesson, it.reason))
}

// Each change's lesson, and the days of March of the sessions that were left and joined.
fn changed(outcome: Outcome) -> List<(Int, Int?, Int?)> {
  outcome.changes.map(it => (it.lesson, it.left.map(day_of), it.joined.map(day_of)))
}

fn day_of(session: SessionLabel) -> Int { session.slot.date.day }

// The day of March on which they have each lesson, if they have a seat for it.
fn seated_on(employee: Employee) -> List<Int?> {
  employee.client.send(Server.timetable.mine()).plans.map(plan => {
    if plan.status is :regular | :makeup { some(day_of(plan.session)) } else { none }
  })
}

test "being away gives up each seat on those days, both ends included" {
  play(() => {
    school = open_school()
    since = quiet_checkpoint()
    expect changed(school.ann.go_away(in_march(8, 15))) == [(2, 8, none), (3, 15, none)]
    expect seated_on(school.ann) == [1, none, none]
    for lesson in [2, 3] {
      expect school.list(school.oak, lesson) == ["Al"]
      expect school.free_chairs(school.oak, lesson) == 1
    }

    expect changed(school.ann.go_away(in_march(8, 15))) == []
    wait(1m)
    expect school.ann.notices() == [] and mailbox("ann", since).subjects() == []
  })
}

test "coming after all takes back just the seats on those days" {
  play(() => {
    school = open_school()
    _ = school.ann.go_away(in_march(8, 15))
    outcome = school.ann.come_back(in_march(8, 14))
    expect changed(outcome) == [(2, none, 8)] and reasons(outcome) == []
    expect school.list(school.oak, 2) == ["Al", "Ann"] and seated_on(school.ann) == [1, 8, none]
  })
}

test "being away goes by the day of the seat that they have, even a borrowed one" {
  play(() => {
    school = open_school()
    lend(school.bo, school.ann, school.session(school.elm, 2))
    expect changed(school.ann.go_away(in_march(8))) == []
    expect changed(school.ann.go_away(in_march(9, 14))) == [(2, 10, none)]
    expect seated_on(school.ann) == [1, none, 15]
  })
}

test "coming after all replaces a makeup" {
  play(() => {
    school = open_school()
    lend(school.bo, school.ann, school.session(school.elm, 2))
    outcome = school.ann.come_back(in_march(1, 31))
    expect changed(outcome) == [(2, 10, 8)] and reasons(outcome) == []
    expect school.list(school.oak, 2) == ["Al", "Ann"] and school.list(school.elm, 2) == ["Bea"]
    expect school.free_chairs(school.elm, 2) == 1
  })
}

test "being away passes over a session that has started" {
  play(() => {
    school = open_school()
    wait(8h + 30m)
    days = Days {
      first_day: time.Date.of(2027, 2, 22) else panic("no such day"),
      last_day: march(8).date,
    }

    client = each(school.ann.client, school.teacher)
    expect changed(client.send(Server.vacations.go_away(school.ann.id, days))) == [(2, 8, none)]
    expect school.list(school.oak, 1) == ["Al", "Ann"] and school.list(school.oak, 2) == ["Al"]
  })
}

test "a teacher's press sends one notice and one mail, and freed chairs are announced" {
  play(() => {
    school = open_school()
    school.bo.give_up(school.session(school.elm, 2))
    since = quiet_checkpoint()
    press = Server.vacations.go_away(school.ann.id, in_march(8, 15))
    _ = school.teacher.send(press)
    wait(1m)
    news = "The teacher has taken you off the list for lesson 2 with Oak on Mon, Mar 8; lesson 3 with Oak on Mon, Mar 15."
    expect school.ann.notices() == [news]
    expect mailbox("ann", since).subjects() == ["A change to your French lessons"]
    expect mailbox("ann", since).newest_line() == news
    expect mailbox("bo", since).newest_line() == "You can make up lesson 2 with Oak on Mon, Mar 8."
    expect since.outgoing_calls("MAIL").size == 2

    expect changed(school.teacher.send(press)) == []
    wait(2h)
    expect school.ann.notices() == [news] and since.outgoing_calls("MAIL").size == 2
  })
}

test "the days aren't remembered" {
  play(() => {
    school = open_school()
    expect changed(school.ann.go_away(in_march(22))) == []
    school.postpone(school.oak, 3)
    expect seated_on(school.ann) == [1, 8, 22] and school.list(school.oak, 3) == ["Al", "Ann"]
  })
}

test "days that are backward are refused, and so is a colleague's press" {
  play(() => {
    school = open_school()
    expect school.ann.go_away(in_march(15, 8)) fails e
      and e.message == "The last day can't be before the first."
    expect school.al.client.send(Server.vacations.go_away(school.ann.id, in_march(8, 15))) fails e
      and e.kind is :not_found
    expect seated_on(school.ann) == [1, 8, 15]

    _ = school.ann.go_away(in_march(8, 15))
    expect school.ann.come_back(in_march(15, 8)) fails e and e.kind is :invalid
    expect school.al.client.send(Server.vacations.come_back(school.ann.id, in_march(8, 15))) fails e
      and e.kind is :not_found
    expect seated_on(school.ann) == [1, none, none]
  })
}

test "the days are Quebec's, though an evening session is on the next one in UTC" {
  play(() => {
    school = open_school()
    evening = Slot {
      ..march(8),
      start: time.TimeOfDay.from_ms_since_midnight(22 * 3_600_000),
      end: time.TimeOfDay.from_ms_since_midnight(23 * 3_600_000),
    }

    _ = school.teacher.send(Server.sessions.change(school.oak, 2, Edit.of(march(8), evening)))
    expect changed(school.ann.go_away(in_march(9))) == []
    expect changed(school.ann.go_away(in_march(8))) == [(2, 8, none)]
  })
}

// A teacher who takes lessons with Elm, and whose seat in lesson 2 Ann has taken.
fn anns_host(school: School) -> Employee {
  (client, id) = invited("tess", :teacher)
  school.teacher.send(Server.people.set_group(id, school.elm))
  tess = Employee { id, client }
  lend(tess, school.ann, school.session(school.elm, 2))
  tess
}

test "a teacher can't enter someone as away from the teacher's own seat, so nothing changes" {
  play(() => {
    school = open_school()
    (tess, press) = (anns_host(school), Server.vacations.go_away(school.ann.id, in_march(1, 31)))
    expect tess.client.send(press) fails e
      and e.message
        == "Nothing was changed, since they have your own seat for lesson 2. They or another teacher can give it up."
    expect seated_on(school.ann) == [1, 10, 15] and school.ann.notices() == []
    expect changed(tess.client.send(Server.vacations.go_away(school.ann.id, in_march(11, 31))))
      == [(3, 15, none)]
    expect changed(school.teacher.send(press)) == [(1, 1, none), (2, 10, none)]
  })
}

test "a teacher's press to come after all names each lesson, and the makeup that it replaces" {
  play(() => {
    school = open_school()
    lend(school.bo, school.ann, school.session(school.elm, 2))
    school.ann.give_up(school.session(school.oak, 3))
    since = quiet_checkpoint()
    for _ in 0..2 {
      _ = school.teacher.send(Server.vacations.come_back(school.ann.id, in_march(1, 31)))
    }

    wait(2h)
    expect school.ann.notices() == [
      "The teacher has put you on the list for lesson 2 with Oak on Mon, Mar 8, in place of lesson 2 with Elm on Wed, Mar 10; lesson 3 with Oak on Mon, Mar 15.",
    ]
    expect mailbox("ann", since).subjects() == ["A change to your French lessons"]
    expect mailbox("bo", since).subjects() == ["A chair is free for lesson 2"]
  })
}

test "a seat that a colleague has taken stays theirs, and another is borrowed if one is free" {
  play(() => {
    school = open_school()
    oak = school.session(school.oak, 2)
    _ = school.ann.go_away(in_march(8, 15))
    school.bo.book(oak)
    outcome = school.ann.come_back(in_march(8, 15))
    expect changed(outcome) == [(3, none, 15)]
    expect reasons(outcome) == [(2, "A colleague has taken this seat, so it can't be taken back.")]

    school.al.give_up(oak)
    expect changed(school.ann.come_back(in_march(8, 15))) == [(2, none, 8)]
    expect school.list(school.oak, 2) == ["Ann", "Bo"]

    // She's on the list already, so she stays in Al's seat when hers comes free.
    school.bo.give_up(oak)
    expect school.ann.come_back(in_march(8, 15)) == Outcome { changes: [] }
    expect school.al.take_back(oak) fails _
  })
}

test "makeups that are in each other's way are replaced together, be they late or early" {
  play(() => {
    school = open_school()
    for lesson in [3, 2, 1] {
      lend(school.cy, school.ann, school.session(school.fir, lesson))
    }

    for lesson in [1, 2, 3] { school.cy.book(school.session(school.oak, lesson)) }

    // Ann and Cy have each other's seats, so Cy borrows Di's.
    di = enrolled(school.teacher, "Di", school.fir)
    _ = di.go_away(in_march(1, 31))
    expect changed(school.cy.come_back(in_march(1, 31))) == [(1, 1, 9), (2, 8, 16), (3, 15, 23)]
    expect changed(school.ann.come_back(in_march(1, 31))) == [(1, 9, 1), (2, 16, 8), (3, 23, 15)]
  })
}

test "a lesson isn't put back if a makeup that stays would then be out of order" {
  play(() => {
    school = open_school()
    lend(school.bo, school.ann, school.session(school.elm, 2))
    lend(school.cy, school.ann, school.session(school.fir, 1))
    school.ann.give_up(school.session(school.oak, 3))
    outcome = school.ann.come_back(in_march(8, 15))
    expect changed(outcome) == [(3, none, 15)]
    expect reasons(outcome) == [(2, "Lesson 2 has to come after lesson 1.")]
    expect seated_on(school.ann) == [9, 10, 15]
  })
}

test "coming after all borrows a chair without asking, even one that shuts out another lesson" {
  play(() => {
    school = open_school()
    oak = school.session(school.oak, 2)
    _ = school.ann.go_away(in_march(1, 8))
    school.bo.book(oak)
    school.al.give_up(oak)
    wait(24h * 3)  // Only Fir's lesson 1 is then left, on the 9th.
    expect school.ann.book(oak) fails e and e.message.contains("rule out lesson 1")
    expect changed(school.ann.come_back(in_march(8))) == [(2, none, 8)]
  })
}

test "coming after all passes over a session that has started, and a lesson that they've had" {
  play(() => {
    school = open_school()
    _ = school.ann.go_away(in_march(1, 8))
    school.bo.book(school.session(school.oak, 1))
    wait(8h + 30m)
    expect changed(school.ann.come_back(in_march(1, 31))) == [(2, none, 8)]
    outcome = school.bo.come_back(in_march(1, 31))
    expect changed(outcome) == []
    expect reasons(outcome) == [(1, "The session booked for lesson 1 has already started.")]
  })
}

test "a teacher's press to come after all leaves a makeup in the teacher's own seat" {
  play(() => {
    school = open_school()
    tess = anns_host(school)
    school.ann.give_up(school.session(school.oak, 3))
    outcome = tess.client.send(Server.vacations.come_back(school.ann.id, in_march(1, 31)))
    expect changed(outcome) == [(3, none, 15)]
    expect reasons(outcome) == [(2, "You can't move a colleague out of your own seat.")]
    expect seated_on(school.ann) == [1, 10, 15]
  })
}

test "if a holder comes back just as a colleague books, one gets the seat and both are told right" {
  play(() => {
    school = open_school()
    oak = school.session(school.oak, 2)
    _ = school.ann.go_away(in_march(8, 15))
    simulate(only: [], () => {
      were_seated = tasks.map_index(2, i => {
        if i == 0 {
          return changed(school.ann.come_back(in_march(8, 15))).has((2, none, 8))
        }

        school.bo.client.post_call(Server.seats.book_makeup(school.bo.id, Seen.of(oak))).status()
          == 200
      })

      expect were_seated[0] != were_seated[1]
      expect school.list(school.oak, 2) == ["Al", if were_seated[0] { "Ann" } else { "Bo" }]
    })
  })
}

test "the first screen names each lesson that a press changed, or says that none did"
    with test_tabs {
  play(() => {
    school = open_school()
    tab = school.ann.client.open_tab("/")
    press_for(tab, "I'm away", "2027-03-08", "2027-03-15")
    expect report(tab) == [
      "2 lessons changed",
      "Gave up lesson 2: Mon, Mar 8, 12:00–13:00 Oak",
      "Gave up lesson 3: Mon, Mar 15, 12:00–13:00 Oak",
    ]
    expect tab.texts(css(".coming .badge")) == ["Needs a makeup", "Needs a makeup"]
    tab.click("I'm away")
    expect report(tab) == ["Nothing changed"]

    press_for(tab, "I can come after all", "2027-03-08")
    expect report(tab) == ["1 lesson changed", "Back in lesson 2: Mon, Mar 8, 12:00–13:00 Oak"]

    press_for(tab, "I'm away", "2027-03-15", "2027-03-08")
    expect tab.is_visible("The last day can't be before the first.") and report(tab) == []
    expect seated_on(school.ann) == [1, 8, none]
  })
}

test "a teacher presses on someone's own screen, and sees what was replaced and what couldn't be"
    with test_tabs {
  play(() => {
    school = open_school()
    lend(school.bo, school.ann, school.session(school.elm, 2))
    tab = school.teacher.open_tab("/people/{school.ann.id}")
    press_for(tab, "I'm away", "2027-03-15")
    school.bea.book(school.session(school.oak, 3))
    press_for(tab, "I can come after all", "2027-03-01", "2027-03-31")
    expect report(tab) == [
      "1 lesson changed",
      "Back in lesson 2: Mon, Mar 8, 12:00–13:00 Oak The makeup with Elm on Wed, Mar 10 is canceled.",
      "Couldn't be put back",
      "Lesson 3: Mon, Mar 15, 12:00–13:00 Oak A colleague has taken this seat, so it can't be taken back.",
    ]
    expect seated_on(school.ann) == [1, 8, none] and school.ann.notices().size == 2
  })
}

test "if the reply is lost, the screen still names what the press changed" with test_tabs {
  play(() => {
    tab = open_school().ann.client.open_tab("/")
    tab.set_network(:lost_reply(1))
    press_for(tab, "I'm away", "2027-03-08")
    wait(20s)
    expect report(tab) == ["1 lesson changed", "Gave up lesson 2: Mon, Mar 8, 12:00–13:00 Oak"]
  })
}

test "Enter in a date field presses neither button, and someone with no group has no form"
    with test_tabs {
  play(() => {
    school = open_school()
    tab = school.ann.client.open_tab("/")
    tab.type("First day", "2027-03-08")
    tab.press_in("First day", "enter")
    expect report(tab) == [] and seated_on(school.ann) == [1, 8, 15]
    expect not enrolled(school.teacher, "Di", none).client.open_tab("/").is_visible("I'm away")
  })
}

test "one mail names all of the most lessons that a group can have" {
  set_time_limit(2m)
  play(() => {
    school = open_school()
    school.teacher.send(Server.sessions.add(school.fir, 4, 999, march(30), []))
    since = quiet_checkpoint()
    days = Days { ..in_march(1), last_day: time.Date.of(9999, 12, 31) }
    _ = school.teacher.send(Server.vacations.go_away(school.cy.id, days))
    expect mailbox("cy", since).newest_line().split(';').list().size == 999
  })
}
