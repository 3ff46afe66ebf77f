// Mail about a free chair, which state/openings.stet sends. school.tests has the schedule.
import calls { Seen }
import server/scenarios { Checkpoint, checkpoint, kill, move_clock, start, stored_rows, wait }
import ./dates { in_march }
import ./mailboxes { mailbox, quiet_checkpoint }
import ./main { play }
import ./people
import ./school { School, enrolled, lend, open_school }
import ./seats
import ./sessions
import ./vacations

with scenarios

test "a freed chair is announced at most hourly, to just those who need it and could use it" {
  play(() => {
    school = open_school()
    (elm, fir) = (school.session(school.elm, 1), school.session(school.fir, 1))
    school.ann.give_up(school.session(school.oak, 1))
    since = quiet_checkpoint()
    school.cy.give_up(fir)  // This is after Ann's lesson 2.
    school.cy.take_back(fir)
    school.bo.give_up(elm)
    school.bo.take_back(elm)
    school.bo.give_up(elm)
    wait(2h, jumps: 240)
    school.bea.give_up(elm)
    wait(1m)
    expect mailbox("ann", since).newest_line() == "You can make up lesson 1 with Elm on Wed, Mar 3."
    expect mailbox("ann", since).times() == ["4:01", "5:01"]
      and since.outgoing_calls("MAIL").size == 2
  })
}

test "a chair that comes free by a change of group is announced too" {
  play(() => {
    school = open_school()
    (oak, elm) = (school.session(school.oak, 1), school.session(school.elm, 1))
    di = enrolled(school.teacher, "Di", school.oak)
    school.bo.give_up(elm)
    school.al.book(elm)
    school.ann.give_up(oak)
    wait(24h)
    since = checkpoint()
    school.teacher.send(
      each(
        Server.people.set_group(school.al.id, none),
        Server.people.set_disabled(school.al.id, true),
        Server.people.set_group(di.id, school.elm),  // Di has had lesson 1.
      )
    )
    expect mailbox("ann", since).newest_line() == "You can make up lesson 1 with Elm on Wed, Mar 3."
  })
}

test "disabling a visitor frees the chair, which its holder is mailed about and they aren't" {
  play(() => {
    school = open_school()
    lend(school.bo, school.ann, school.session(school.elm, 2))
    wait(2h)
    since = checkpoint()
    school.teacher.send(Server.people.set_disabled(school.ann.id, true))
    expect school.list(school.elm, 2) == ["Bea"] and school.free_chairs(school.elm, 2) == 1
    wait(2h)
    expect mailbox("bo", since).first_lines()
      == ["You can have lesson 2 with your own group on Wed, Mar 10."]
    expect mailbox("ann", since).subjects() == []
    expect school.set_group(school.ann, school.elm) fails e
      and e.message == "Enable their account before you put them in a group."
  })
}

test "someone whose seat is taken is mailed when any chair in their own group comes free" {
  play(() => {
    school = open_school()
    elm = school.session(school.elm, 1)
    school.bo.give_up(elm)
    school.ann.book(elm)
    since = quiet_checkpoint()
    each(school.bea, school.ann).give_up(elm)
    expect mailbox("bo", since).newest_line()
      == "You can have lesson 1 with your own group on Wed, Mar 3."
  })
}

test "someone whose seat a teacher gives up isn't mailed that it's free" {
  play(() => {
    school = open_school()
    since = quiet_checkpoint()
    school.teacher.send(Server.seats.give_up(school.bo.id, Seen.of(school.session(school.elm, 1))))
    wait(2h)
    expect since.outgoing_calls("MAIL").map(mail => Text(mail.header("subject")))
      == ["A change to your French lessons"]
  })
}

test "someone whose makeup ends with a change of group isn't offered that chair" {
  play(() => {
    school = open_school()
    elm = school.session(school.elm, 1)
    school.bo.give_up(elm)
    school.cy.book(elm)
    wait(24h)  // Oak has then had lesson 1, so he'll have no seat for it.
    since = checkpoint()
    school.teacher.send(Server.people.set_group(school.cy.id, school.oak))
    wait(2h)
    expect mailbox("cy", since).newest_line().starts_with("Your regular group is now Oak.")
    expect mailbox("cy", since).times().size == 1 and mailbox("bo", since).times().size == 1
    school.cy.book(elm)
  })
}

test "someone who is entered as away isn't also mailed that the chair they'd borrowed is free" {
  play(() => {
    school = open_school()
    elm = school.session(school.elm, 2)
    lend(school.bo, school.ann, elm)
    since = quiet_checkpoint()
    _ = school.teacher.send(Server.vacations.go_away(school.ann.id, in_march(8, 15)))
    wait(2h)
    expect mailbox("ann", since).subjects() == ["A change to your French lessons"]
    expect mailbox("bo", since).subjects() == ["A chair is free for lesson 2"]

    // The days aren't remembered, so she hears of the next one.
    school.bo.take_back(elm)
    school.bea.give_up(elm)
    wait(1m)
    expect mailbox("ann", since).subjects()[1..] == ["A chair is free for lesson 2"]
  })
}

test "someone whose makeup a teacher cancels isn't offered that chair until it comes free again" {
  play(() => {
    school = open_school()
    elm = school.session(school.elm, 2)
    lend(school.bo, school.ann, elm)
    school.al.give_up(school.session(school.oak, 2))
    wait(2h)
    since = checkpoint()
    school.teacher.send(Server.seats.give_up(school.ann.id, Seen.of(elm)))
    wait(2h)
    expect mailbox("ann", since).subjects() == ["A change to your French lessons"]
    expect mailbox("ann", since).newest_line()
      == "The teacher has taken you off the list for lesson 2 with Elm on Wed, Mar 10."
    for name in ["al", "bo"] {
      expect mailbox(name, since).subjects() == ["A chair is free for lesson 2"]
    }

    school.bo.take_back(elm)
    school.bo.give_up(elm)
    wait(1m)
    expect mailbox("ann", since).subjects()[1..] == ["A chair is free for lesson 2"]
  })
}

// Ann and Al are mailed about Bo's chair at 9:00, which is the checkpoint, and Ann takes it. This
// returns at 9:30, when Bea has just given up hers.
fn free_two_chairs(school: School) -> Checkpoint {
  (oak, elm) = (school.session(school.oak, 1), school.session(school.elm, 1))
  school.ann.give_up(oak)
  school.al.give_up(oak)
  wait(5h)
  since = checkpoint()
  school.bo.give_up(elm)
  school.ann.book(elm)
  wait(30m)
  school.bea.give_up(elm)
  since
}

test "a mail that the hourly limit holds back is sent when the hour is up, even after a restart" {
  play(() => {
    school = open_school()
    since = free_two_chairs(school)
    wait(15m)
    if each(false, true) {
      kill()
      start([])
    }

    wait(20m)
    wait(14h)
    expect mailbox("ann", since).times() == ["9:00"]
      and mailbox("al", since).times() == ["9:00", "10:00"]
    expect mailbox("al", since).newest_line() == "You can make up lesson 1 with Elm on Wed, Mar 3."
  })
}

test "a held mail is dropped if the chair has gone, and the next chair is announced at once" {
  play(() => {
    school = open_school()
    (since, elm) = (free_two_chairs(school), school.session(school.elm, 1))
    wait(15m)
    school.bea.take_back(elm)
    wait(25m)
    school.bea.give_up(elm)
    wait(2h)
    expect mailbox("al", since).times() == ["9:00", "10:10"]
  })
}

test "one mail stands for all that were held back, and the next hour counts from when it's sent" {
  play(() => {
    school = open_school()
    (since, elm) = (free_two_chairs(school), school.session(school.elm, 1))
    school.bea.take_back(elm)
    school.bea.give_up(elm)
    kill()
    wait(50m)
    start([])
    wait(10m)
    school.bea.take_back(elm)
    school.bea.give_up(elm)
    wait(5h, jumps: 600)
    expect mailbox("al", since).times() == ["9:00", "10:20", "11:20"]
  })
}

test "a chair that comes free just as a held mail is due leads to one mail, and not two" {
  play(() => {
    school = open_school()
    _ = free_two_chairs(school)
    elm = school.session(school.elm, 1)
    school.bea.take_back(elm)
    since = checkpoint()
    move_clock(30m)
    wait(each(0s, 1s, 3s))  // The server notices what's due within 2 s, so either may come first.
    school.bea.give_up(elm)
    wait(3h)
    expect mailbox("al", since).times().size == 1
  })
}

test "a held mail is dropped if its reader has a seat again, or no group, or its session has gone" {
  play(() => {
    school = open_school()
    _ = free_two_chairs(school)
    school.teacher.send(
      each(
        Server.seats.take_back(school.al.id, Seen.of(school.session(school.oak, 1))),
        Server.people.set_group(school.al.id, none),
        Server.sessions.cancel(Seen.of(school.session(school.elm, 1))),
      )
    )
    since = quiet_checkpoint()
    wait(2h)
    expect mailbox("al", since).times() == [] and stored_rows("held_alerts").is_empty()
  })
}

test "a mail that's held for someone is dropped once they take a chair in that session" {
  play(() => {
    school = open_school()
    elm = school.session(school.elm, 2)
    school.ann.give_up(school.session(school.oak, 2))
    school.bo.give_up(elm)
    since = quiet_checkpoint()
    school.bo.take_back(elm)
    lend(school.bo, school.ann, elm)
    _ = school.teacher.send(Server.vacations.go_away(school.ann.id, in_march(8, 15)))
    wait(2h)
    expect mailbox("ann", since).subjects() == ["A change to your French lessons"]
    expect mailbox("ann", since).newest_line()
      == "The teacher has taken you off the list for lesson 2 with Elm on Wed, Mar 10; lesson 3 with Oak on Mon, Mar 15."
  })
}
