// These call the server directly, as anyone could. school.tests has the schedule.
import server/scenarios { anonymous, wait }
import ./main { play }
import ./school { open_school }

with scenarios

test "a seat can be given up and taken back until its session starts" {
  play(() => {
    school = open_school()
    session = school.session(school.oak, 1)
    wait(7h + 50m)
    school.ann.give_up(session)
    school.ann.take_back(session)
    school.al.give_up(session)
    wait(10m)
    expect school.ann.give_up(session) fails e and e.message == "That session has already started."
    expect school.al.take_back(session) fails e and e.message == "That session has already started."
  })
}

test "only its holder or a teacher gives up a seat, or takes it back" {
  play(() => {
    school = open_school()
    session = school.session(school.oak, 1)
    (ann_id, seen) = (school.ann.id, Seen.of(session))
    for call in [Server.seats.take_back(ann_id, seen), Server.seats.give_up(ann_id, seen)] {
      expect anonymous().send(call) fails e and e.kind is :signed_out
      expect school.al.client.send(call) fails e and e.kind is :not_found
      school.teacher.send(call)
    }

    expect school.bo.take_back(session) fails e
      and e.message == "Only its regular holder can take a seat back."
  })
}
