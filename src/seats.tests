// These call the server directly, as anyone could. school.tests has the schedule.
import tasks
import server/scenarios { anonymous, kill, start, wait }
import ./account
import ./dates { march }
import ./main { play }
import ./people { invited }
import ./rosters
import ./school { Employee, School, add_group, enrolled, open_school }
import ./timetable

with scenarios

const no_chair = "There's no free chair left in that session."
const own_seat = "You can't cancel a makeup that uses your own seat."
const seat_taken = "A colleague has taken this seat, so it can't be taken back."

test "a seat can be given up and taken back until its session starts" {
  play(() => {
    school = open_school()
    session = school.session(school.oak, 1)
    wait(7h + 50m)
    school.ann.give_up(session)
    school.ann.take_back(session)
    school.al.give_up(session)
    wait(10m)
    expect school.ann.give_up(session) fails e and e.message == "That session has already started."
    expect school.al.take_back(session) fails e and e.message == "That session has already started."
  })
}

test "only its holder or a teacher gives up a seat, or takes it back" {
  play(() => {
    school = open_school()
    session = school.session(school.oak, 1)
    (ann_id, seen) = (school.ann.id, Seen.of(session))
    for call in [Server.seats.take_back(ann_id, seen), Server.seats.give_up(ann_id, seen)] {
      expect anonymous().send(call) fails e and e.kind is :signed_out
      expect school.al.client.send(call) fails e and e.kind is :not_found
      school.teacher.send(call)
    }

    expect school.bo.take_back(session) fails e
      and e.message == "Only its regular holder can take a seat back."
  })
}

test "a session takes as many makeups as it has absentees" {
  play(() => {
    school = open_school()
    elm = school.session(school.elm, 1)
    expect school.ann.book(elm) fails e and e.message == no_chair
    school.bo.give_up(elm)
    school.ann.book(elm)
    expect school.al.book(elm) fails e and e.message == no_chair
    school.bea.give_up(elm)
    school.ann.book(elm)  // A second press doesn't take a second chair.
    school.al.book(elm)
  })
}

test "a taken seat can't be taken back, even after a restart, until the colleague cancels" {
  play(() => {
    school = open_school()
    elm = school.session(school.elm, 1)
    school.bo.give_up(elm)
    school.ann.book(elm)
    kill()
    start([])
    expect school.bo.take_back(elm) fails e and e.message == seat_taken
    expect school.teacher.send(Server.seats.take_back(school.bo.id, Seen.of(elm))) fails e
      and e.message == seat_taken
    school.ann.give_up(elm)
    school.bo.take_back(elm)
  })
}

// The teacher joins Elm and gives up lesson 1, and Ann takes that seat.
fn lend_teachers_seat(school: School) -> Employee {
  holder = Employee { id: school.teacher.send(Server.account.me()).id, client: school.teacher }
  school.teacher.send(Server.people.set_group(holder.id, school.elm))
  holder.give_up(school.session(school.elm, 1))
  school.ann.book(school.session(school.elm, 1))
  holder
}

test "a teacher can't move a colleague out of the teacher's own seat, though another teacher can" {
  play(() => {
    school = open_school()
    holder = lend_teachers_seat(school)
    (elm, fir) = (school.session(school.elm, 1), school.session(school.fir, 1))
    school.cy.give_up(fir)
    school.ann.give_up(school.session(school.oak, 2))  // Fir's lesson 1 now fits.
    moving_ann = each(
      Server.seats.give_up(school.ann.id, Seen.of(elm)),
      Server.seats.take_back(school.ann.id, Seen.of(school.session(school.oak, 1))),
      Server.seats.book_makeup(school.ann.id, Seen.of(fir)),
    )
    expect school.teacher.send(moving_ann) fails e
      and e.kind is :forbidden
      and e.message == own_seat
    expect holder.take_back(elm) fails e and e.message == seat_taken
    expect school.list(school.elm, 1) == ["Ann", "Bea", "Bo"]

    invited("di", :teacher).0.send(moving_ann)
    holder.take_back(elm)
  })
}

test "a teacher isn't asked to confirm a move out of their own seat, which is refused anyway" {
  play(() => {
    school = open_school()
    _ = lend_teachers_seat(school)
    fir = school.session(school.fir, 1)
    school.cy.give_up(fir)
    school.ann.give_up(school.session(school.oak, 2))
    for group_id in [school.elm, school.fir] {
      school.teacher.send(Server.sessions.cancel(Seen.of(school.session(group_id, 2))))
    }

    expect school.ann.book(fir) fails e and e.message.contains("rule out lesson 2")
    expect school.teacher.send(Server.seats.book_makeup(school.ann.id, Seen.of(fir))) fails e
      and e.message == own_seat
    expect school.list(school.elm, 1) == ["Ann", "Bea", "Bo"]
  })
}

test "a teacher can't get their seat back by marking the colleague in it absent" {
  play(() => {
    school = open_school()
    (holder, seen) = (lend_teachers_seat(school), Seen.of(school.session(school.elm, 1)))
    wait(72h)
    expect school.teacher.send(Server.rosters.mark_absent(school.ann.id, seen)) fails e
      and e.message == own_seat
    expect school.teacher.send(Server.rosters.mark_present(holder.id, seen)) fails e
      and e.message == seat_taken

    invited("di", :teacher).0.send(Server.rosters.mark_absent(school.ann.id, seen))
    expect school.list(school.elm, 1) == ["Bea", "Bo"]
  })
}

test "a makeup in a teacher's seat still ends with its session, or when the colleague leaves" {
  play(() => {
    school = open_school()
    _ = lend_teachers_seat(school)
    school.teacher.send(
      each(
        Server.sessions.cancel(Seen.of(school.session(school.elm, 1))),
        Server.people.set_group(school.ann.id, school.fir),
        Server.people.set_disabled(school.ann.id, true),
      )
    )
    plans = school.teacher.send(Server.timetable.of(school.ann.id)).plans
    expect not plans.any(plan => plan.status is :makeup)
  })
}

test "a postponement may end a makeup in the teacher's own seat" {
  play(() => {
    school = open_school()
    holder = lend_teachers_seat(school)
    school.postpone(school.elm, 1)
    holder.take_back(school.session(school.elm, 1))
    expect school.list(school.elm, 1) == ["Admin", "Bea", "Bo"]
  })
}

test "when its holder and two colleagues all want a seat at once, one of them gets it" {
  set_time_limit(120s)
  play(() => {
    school = open_school()
    elm = school.session(school.elm, 1)
    school.bo.give_up(elm)
    rivals = [
      (school.bo.client, Server.seats.take_back(school.bo.id, Seen.of(elm))),
      (school.ann.client, Server.seats.book_makeup(school.ann.id, Seen.of(elm))),
      (school.al.client, Server.seats.book_makeup(school.al.id, Seen.of(elm))),
    ]
    simulate(only: [], () => {
      replies = tasks.map_index(3, i => rivals[i].0.post_call(rivals[i].1))
      expect replies.count(reply => reply.status() == 200) == 1
    })
  })
}

test "a makeup falls after the previous lesson and before the next" {
  play(() => {
    school = open_school()
    (oak, fir) = (school.session(school.oak, 2), school.session(school.fir, 1))
    school.cy.give_up(fir)
    expect school.ann.book(fir) fails e and e.message == "Lesson 1 has to come before lesson 2."
    school.cy.take_back(fir)
    school.al.give_up(oak)
    expect school.cy.book(oak) fails e and e.message == "Lesson 2 has to come after lesson 1."
  })
}

test "the order goes by makeups too, and a seat can't be taken back if that would break it" {
  play(() => {
    school = open_school()
    (elm, fir) = (school.session(school.elm, 2), school.session(school.fir, 1))
    school.bo.give_up(elm)
    school.cy.give_up(fir)
    school.ann.book(elm)
    school.ann.book(fir)
    expect school.ann.take_back(school.session(school.oak, 2)) fails e
      and e.message == "Lesson 2 has to come after lesson 1."
  })
}

test "with no seat in the next lesson, a makeup still comes before the one after that" {
  play(() => {
    school = open_school()
    ash = add_group(school.teacher, "Ash", 16)
    session = school.session(ash, 1)
    enrolled(school.teacher, "Di", ash).give_up(session)
    school.ann.give_up(school.session(school.oak, 2))
    expect school.ann.book(session) fails e and e.message == "Lesson 1 has to come before lesson 3."
  })
}

test "a makeup isn't for a newcomer, one's own group, or a lesson that has been had" {
  play(() => {
    school = open_school()
    elm = school.session(school.elm, 1)
    school.bo.give_up(elm)
    expect enrolled(school.teacher, "Mal", none).book(elm) fails e
      and e.message == "Lesson 1 isn't on the regular group's schedule."
    expect school.bea.book(elm) fails e and e.message == "A makeup has to be with another group."
    wait(24h)
    expect school.ann.book(elm) fails e
      and e.message == "The session booked for lesson 1 has already started."
    wait(48h)
    expect school.cy.book(elm) fails e and e.message == "That session has already started."
  })
}

test "someone whose seat is free again takes that back, and not another in their own group" {
  play(() => {
    school = open_school()
    elm = school.displace_bo()
    school.ann.give_up(elm)
    expect school.bo.book(elm) fails e
      and e.message == "Your own seat is free, so take that back instead."
    school.bo.take_back(elm)
  })
}

test "a teacher can't move a member of their own group out of the teacher's seat either" {
  play(() => {
    school = open_school()
    elm = school.session(school.elm, 1)
    holder = Employee { id: school.teacher.send(Server.account.me()).id, client: school.teacher }
    school.teacher.send(Server.people.set_group(holder.id, school.elm))
    school.bo.give_up(elm)
    school.ann.book(elm)
    holder.give_up(elm)
    school.bo.book(elm)
    school.ann.take_back(school.session(school.oak, 1))
    moving_bo = each(
      Server.seats.give_up(school.bo.id, Seen.of(elm)),
      Server.seats.take_back(school.bo.id, Seen.of(elm)),
      Server.seats.book_makeup(school.bo.id, Seen.of(school.session(school.oak, 1))),
    )
    school.al.give_up(school.session(school.oak, 1))
    expect school.teacher.send(moving_bo) fails e
      and e.message == "You can't move a colleague out of your own seat."
    expect holder.take_back(elm) fails e and e.message == seat_taken
  })
}

test "when its holder, a member and a visitor all want a seat at once, one of them gets it" {
  set_time_limit(120s)
  play(() => {
    school = open_school()
    seen = Seen.of(school.displace_bo())
    rivals = [
      (school.bea.client, Server.seats.take_back(school.bea.id, seen)),
      (school.bo.client, Server.seats.book_makeup(school.bo.id, seen)),
      (school.al.client, Server.seats.book_makeup(school.al.id, seen)),
    ]
    simulate(only: [], () => {
      replies = tasks.map_index(3, i => rivals[i].0.post_call(rivals[i].1))
      expect replies.count(reply => reply.status() == 200) == 1
    })
  })
}

test "the seat freed first is lent first, unless another's holder has a makeup" {
  play(() => {
    school = open_school()
    (oak, elm) = (school.session(school.oak, 1), school.session(school.elm, 1))
    school.bea.give_up(elm)
    wait(1m)
    school.bo.give_up(elm)
    school.ann.give_up(oak)
    has_bo_a_makeup = each(false, true)
    if has_bo_a_makeup { school.bo.book(oak) }
    school.ann.book(elm)
    expect (school.bea.take_back(elm) fails _) != has_bo_a_makeup
  })
}

test "giving up a seat from an old screen doesn't cancel the makeup that has replaced it" {
  play(() => {
    school = open_school()
    elm = school.session(school.elm, 1)
    school.bo.give_up(elm)
    school.ann.book(elm)
    expect school.ann.give_up(school.session(school.oak, 1)) fails e
      and e.message == "Lesson 1 has been booked with another group since you saw it."
  })
}

test "with no seat for a lesson, only the session of one's own group can be given up again" {
  play(() => {
    school = open_school()
    oak = school.session(school.oak, 1)
    school.ann.give_up(oak)
    school.ann.give_up(oak)
    expect school.ann.give_up(school.session(school.elm, 1)) fails e
      and e.message == "There's no seat to give up in that session."
  })
}

test "someone who has left their group gets the same answer, whatever time they guess" {
  play(() => {
    school = open_school()
    oak = school.session(school.oak, 1)
    school.teacher.send(Server.people.set_group(school.ann.id, none))
    guess = SessionLabel { ..oak, slot: each(oak.slot, march(2)) }
    expect school.ann.give_up(guess) fails e
      and e.message == "Lesson 1 isn't on the regular group's schedule."
  })
}
