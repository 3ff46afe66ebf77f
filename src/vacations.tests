// The numbered cases are those of the ticket that added vacations. school.tests has the schedule.
import calls { Edit, Seen }
import server/scenarios { Checkpoint, checkpoint, last_as_reply, wait }
import ../share/slots { Slot }
import ./account { mailed_line }
import ./main { play }
import ./notices { notices_of }
import ./people { invited }
import ./rosters
import ./school { Employee, School, enrolled, open_school }
import ./seats
import ./sessions { march }
import ./timetable

with scenarios

pub fn in_march(first_day: Int, last_day: Int? = none) -> Days {
  Days { first_day: march(first_day).date, last_day: last_day.map(it => march(it).date) }
}

fn away(employee: Employee, days: Days) -> Outcome {
  employee.client.send(Server.vacations.go_away(employee.id, days))
}

// Each change's lesson, and the days of March of the sessions that were left and joined.
fn changed(outcome: Outcome) -> List<(Int, Int?, Int?)> {
  outcome.changes.map(it => (it.lesson, it.left.map(day_of), it.joined.map(day_of)))
}

fn day_of(session: SessionLabel) -> Int { session.slot.date.day }

// The day of March on which they have each lesson, if they have a seat for it.
fn seated_on(employee: Employee) -> List<Int?> {
  employee.client.send(Server.timetable.mine()).plans.map(plan => {
    if plan.status is :regular | :makeup { some(day_of(plan.session)) } else { none }
  })
}

fn free_chairs(school: School, group_id: Str, lesson: Int) -> Int {
  school.teacher.send(Server.rosters.one(group_id, lesson)).free_chairs
}

// The host gives up their seat in this session, and the visitor takes it.
fn lend(host: Employee, visitor: Employee, session: SessionLabel) {
  host.give_up(session)
  visitor.book(session)
}

// This waits for earlier mail to go.
fn quiet_checkpoint() -> Checkpoint {
  wait(1m)
  checkpoint()
}

fn subjects(name: Str, since: Checkpoint) -> List<Text> {
  since.outgoing_calls("MAIL {name}@example.com").map(mail => Text(mail.header("subject")))
}

test "case 1: being away gives up each seat on those days, both ends included" {
  play(() => {
    school = open_school()
    since = quiet_checkpoint()
    expect changed(away(school.ann, in_march(8, 15))) == [(2, 8, none), (3, 15, none)]
    expect seated_on(school.ann) == [1, none, none]
    for lesson in [2, 3] {
      expect school.list(school.oak, lesson) == ["Al"]
      expect free_chairs(school, school.oak, lesson) == 1
    }

    expect changed(away(school.ann, in_march(8, 15))) == []
    wait(1m)
    expect notices_of(school.ann) == [] and subjects("ann", since) == []
  })
}

test "case 3: being away goes by the day of the seat that they have, even a borrowed one" {
  play(() => {
    school = open_school()
    lend(school.bo, school.ann, school.session(school.elm, 2))
    expect changed(away(school.ann, in_march(8))) == []
    expect changed(away(school.ann, in_march(9, 14))) == [(2, 10, none)]
    expect seated_on(school.ann) == [1, none, 15]
  })
}

test "case 5: being away passes over a session that has started" {
  play(() => {
    school = open_school()
    wait(8h + 30m)
    days = Days {
      first_day: time.Date.of(2027, 2, 22) else panic("no such day"),
      last_day: march(8).date,
    }

    client = each(school.ann.client, school.teacher)
    expect changed(client.send(Server.vacations.go_away(school.ann.id, days))) == [(2, 8, none)]
    expect school.list(school.oak, 1) == ["Al", "Ann"] and school.list(school.oak, 2) == ["Al"]
  })
}

test "case 6: a teacher's press sends one notice and one mail, and freed chairs are announced" {
  play(() => {
    school = open_school()
    school.bo.give_up(school.session(school.elm, 2))
    since = quiet_checkpoint()
    press = Server.vacations.go_away(school.ann.id, in_march(8, 15))
    _ = school.teacher.send(press)
    wait(1m)
    news = "The teacher has taken you off the list for lesson 2 with Oak on Mon, Mar 8; lesson 3 with Oak on Mon, Mar 15."
    expect notices_of(school.ann) == [news]
    expect subjects("ann", since) == ["A change to your French lessons"]
    expect mailed_line("Ann", since) == news
    expect mailed_line("Bo", since) == "You can make up lesson 2 with Oak on Mon, Mar 8."
    expect since.outgoing_calls("MAIL").size == 2

    expect changed(school.teacher.send(press)) == []
    wait(2h)
    expect notices_of(school.ann) == [news] and since.outgoing_calls("MAIL").size == 2
  })
}

test "case 7: the days aren't remembered" {
  play(() => {
    school = open_school()
    expect changed(away(school.ann, in_march(22))) == []
    school.postpone(school.oak, 3)
    expect seated_on(school.ann) == [1, 8, 22] and school.list(school.oak, 3) == ["Al", "Ann"]
  })
}

test "case 8: days that are backward are refused, and so is a colleague's press" {
  play(() => {
    school = open_school()
    expect away(school.ann, in_march(15, 8)) fails e
      and e.message == "The last day can't be before the first."
    expect school.al.client.send(Server.vacations.go_away(school.ann.id, in_march(8, 15))) fails e
      and e.kind is :not_found
    expect seated_on(school.ann) == [1, 8, 15]
  })
}

test "the days are Quebec's, though an evening session is on the next one in UTC" {
  play(() => {
    school = open_school()
    evening = Slot {
      ..march(8),
      start: time.TimeOfDay.from_ms_since_midnight(22 * 3_600_000),
      end: time.TimeOfDay.from_ms_since_midnight(23 * 3_600_000),
    }

    _ = school.teacher.send(Server.sessions.change(school.oak, 2, Edit.of(march(8), evening)))
    expect changed(away(school.ann, in_march(9))) == []
    expect changed(away(school.ann, in_march(8))) == [(2, 8, none)]
  })
}

// A teacher who takes lessons with Elm, and whose seat in lesson 2 Ann has taken.
fn anns_host(school: School) -> Employee {
  (client, id) = invited("tess", :teacher)
  school.teacher.send(Server.people.set_group(id, school.elm))
  tess = Employee { id, client }
  lend(tess, school.ann, school.session(school.elm, 2))
  tess
}

test "a teacher can't enter someone as away from the teacher's own seat, so nothing changes" {
  play(() => {
    school = open_school()
    (tess, press) = (anns_host(school), Server.vacations.go_away(school.ann.id, in_march(1, 31)))
    expect tess.client.send(press) fails e
      and e.message
        == "Nothing was changed, since they have your own seat for lesson 2. They or another teacher can give it up."
    expect seated_on(school.ann) == [1, 10, 15] and notices_of(school.ann) == []
    expect changed(tess.client.send(Server.vacations.go_away(school.ann.id, in_march(11, 31))))
      == [(3, 15, none)]
    expect changed(school.teacher.send(press)) == [(1, 1, none), (2, 10, none)]
  })
}

test "someone who is entered as away isn't also mailed that the chair they'd borrowed is free" {
  play(() => {
    school = open_school()
    elm = school.session(school.elm, 2)
    lend(school.bo, school.ann, elm)
    since = quiet_checkpoint()
    _ = school.teacher.send(Server.vacations.go_away(school.ann.id, in_march(8, 15)))
    wait(2h)
    expect subjects("ann", since) == ["A change to your French lessons"]
    expect subjects("bo", since) == ["A chair is free for lesson 2"]

    // The days aren't remembered, so she hears of the next one.
    school.bo.take_back(elm)
    school.bea.give_up(elm)
    wait(1m)
    expect subjects("ann", since)[1..] == ["A chair is free for lesson 2"]
  })
}
