import calls { Edit, Seen }
import server/access_test { Customer }
import server/scenarios { TestClient, anonymous, checkpoint, wait }
import server/two_worlds
import ./account { joined, signed_in }
import ./closures { Closing }
import ./dates { in_march, march }
import ./groups
import ./main { play }
import ./people { invited }
import ./quebec_time
import ./reset
import ./rosters
import ./school { Employee, add_group, enrolled, open_school }
import ./seats
import ./sessions { SessionLabel }
import ./vacations

// This fails if a user can see or change what's another's, or use what's only for staff. It finds
// each export by itself.
test "each route keeps users apart" with scenarios {
  set_time_limit(5m)
  access_test.run(play, set_up_users, [
    :shared("/_calls/account/join"),
    :shared("/_calls/reset/*"),
    // A timetable counts other groups' sessions and free chairs. The tests below show that it
    // doesn't tell whose those are.
    :shared_reply("/_calls/timetable/*"),
  ])
}

// The test above lets a `:shared` route send anything. This one plays a scene twice, changing only
// a secret, and fails if any route then sends an outsider something different.
test "only staff can tell what a member's email address is" with scenarios {
  set_time_limit(5m)
  two_worlds.run(play, worlds => {
    (admin, (bo, bo_id)) = (signed_in("admin"), invited("bo"))
    _ = worlds.secretly_either(
      owner: admin,
      outsiders: [bo, anonymous()],
      () => admin.post_call(Server.people.invite("Ann", "ann@example.com", :employee)),
      () => admin.post_call(Server.people.invite("Ann", "amy@example.com", :employee)),
    )
    schedule = admin.send(Server.sessions.of_group(add_group(admin, "Oak", 2)))
    for outsider in [copy bo, anonymous()] { try_session_calls(outsider, bo_id, schedule[0]) }
  })
}

test "an employee can't tell who is away, or whose seat they've been given" with scenarios {
  set_time_limit(5m)
  two_worlds.run(play, worlds => {
    school = open_school()
    _ = invited("di")  // This shows `two_worlds` how a password is set.
    elm = school.session(school.elm, 1)
    _ = worlds.secretly_either(
      owner: school.teacher,
      outsiders: [copy school.ann.client],
      () => school.teacher.post_call(Server.seats.give_up(school.bo.id, Seen.of(elm))),
      () => school.teacher.post_call(Server.seats.give_up(school.bea.id, Seen.of(elm))),
    )
    school.ann.book(elm)
    school.ann.give_up(elm)
    school.ann.take_back(school.session(school.oak, 1))
    school.ann.book(elm)
    try_session_calls(school.ann.client, school.bo.id, elm)
    _ = school.ann.client.post_call(Server.reset.set_password("a-guess", "a-password"))
  })
}

test "a seat's holder can't tell who has taken it" with scenarios {
  set_time_limit(5m)
  two_worlds.run(play, worlds => {
    school = open_school()
    _ = invited("di")  // This shows `two_worlds` how a password is set.
    elm = school.session(school.elm, 1)
    school.bo.give_up(elm)
    _ = worlds.secretly_either(
      owner: school.teacher,
      outsiders: [copy school.bo.client],
      () => school.teacher.post_call(Server.seats.book_makeup(school.ann.id, Seen.of(elm))),
      () => school.teacher.post_call(Server.seats.book_makeup(school.al.id, Seen.of(elm))),
    )
    for id in [school.bo.id, school.ann.id] { try_session_calls(school.bo.client, id, elm) }
  })
}

test "someone who is in no group isn't told when a session is, even if they guess right"
    with scenarios {
  set_time_limit(5m)
  two_worlds.run(play, worlds => {
    admin = signed_in("admin")
    (oak, (mal, mal_id)) = (add_group(admin, "Oak", 2), invited("mal"))
    session = admin.send(Server.sessions.of_group(oak))[0]
    _ = worlds.secretly_either(
      owner: admin,
      outsiders: [copy mal],
      () => admin.post_call(Server.sessions.change(oak, 1, Edit.of(march(2), march(5)))),
      () => admin.post_call(Server.sessions.change(oak, 1, Edit.of(march(2), march(6)))),
    )
    for day in [2, 5, 6] {
      try_session_calls(mal, mal_id, SessionLabel { ..session, slot: march(day) })
    }
  })
}

// `two_worlds` can't make up a session, so its scenes send these themselves.
fn try_session_calls(client: TestClient, person_id: Str, session: SessionLabel) {
  (seen, group_id) = (Seen.of(session), copy session.group.id)
  _ = client.post_call(Server.sessions.change(group_id, 1, Edit.of(session.slot, march(4))))
  for call in [
    Server.seats.give_up(person_id, seen),
    Server.seats.take_back(person_id, seen),
    Server.seats.book_makeup(person_id, seen),
    Server.rosters.mark_absent(person_id, seen),
    Server.rosters.mark_present(person_id, seen),
    Server.sessions.add(group_id, 4, none, march(30), []),
    Server.sessions.postpone(seen, ""),
    Server.sessions.cancel(seen),
    Server.sessions.cancel_from(seen),
  ] {
    _ = client.post_call(call)
  }

  days = in_march(session.slot.date.day)
  _ = client.post_call(Server.vacations.come_back(person_id, days))
  _ = client.post_call(Server.vacations.go_away(person_id, days))
  closing = Closing { first_day: days.first_day, last_day: none, reason: "Holiday" }
  _ = client.post_call(Server.closures.add(closing, ""))
}

// List what a lower role may use after `except`, so that a route that's added later is refused too.
const only_for_admins = """
  /_calls/people/* except /_calls/people/list /_calls/people/invite /_calls/people/withdraw
  /_calls/people/set_disabled /_calls/people/set_group
  """

// This is called for each of two users, on one server. If the test can't make an export work, it
// prints a line to add here, and a release waits for that.
fn set_up_users(name: Str) -> Customer {
  (signed_out, admin) = (joined("old-{name}"), signed_in("admin"))
  expect signed_out.post("/_calls/sign_out", "").status() == 204
  ((teacher, _), (leaver, leaver_id)) =
    (invited("teacher-{name}", :teacher), invited("left-{name}", :teacher))
  Customer {
    people: [learner_with_history(admin, name).client],
    staff: [copy admin, copy teacher],  // They may see every user's data.
    staff_only: [
      "/_calls/people/*", "/_calls/groups/*", "/_calls/sessions/*", "/_calls/rosters/*",
      "/_calls/overview/*", "/_calls/closures/*",
    ],
    refused: [(signed_out, "/_calls/account/me"), (teacher, only_for_admins)],
    leavers: [(leaver, admin.new_call(Server.people.set_disabled(leaver_id, true)))],
  }
}

// Sends one working request to each export that needs a session, for the test to copy.
fn learner_with_history(teacher: TestClient, name: Str) -> Employee {
  // Every employee may see a group's name, so these mustn't have the user's in them.
  number = teacher.send(Server.groups.list()).size
  (own_id, other_id) =
    (add_group(teacher, "Own {number}", 2), add_group(teacher, "Other {number}", 3))
  (learner, host) = (enrolled(teacher, name, own_id), enrolled(teacher, "host-{name}", other_id))
  own = teacher.send(Server.sessions.of_group(own_id))
  other = teacher.send(Server.sessions.of_group(other_id))
  learner.give_up(own[0])
  learner.take_back(own[0])
  _ = learner.client.send(Server.vacations.go_away(learner.id, in_march(2, 9)))
  _ = learner.client.send(Server.vacations.come_back(learner.id, in_march(2, 9)))
  host.give_up(other[1])
  learner.book(other[1])
  _ = teacher.send(Server.sessions.change(own_id, 3, Edit.of(march(16), march(17))))
  digest = teacher.send(Server.sessions.preview_postponing(other_id, 3)).digest
  teacher.send(Server.sessions.postpone(Seen.of(other[2]), digest))

  // Every employee may see a closure too.
  closing = Closing { first_day: march(30).date, last_day: none, reason: "Holiday" }
  _ = teacher.send(
    Server.closures.add(closing, teacher.send(Server.closures.preview(closing)).digest)
  )
  correct_a_list(teacher, name, number)
  learner
}

// A list can be corrected only once its session has started.
fn correct_a_list(teacher: TestClient, name: Str, number: Int) {
  now = quebec_time.local(Moment.epoch() + Duration.from_ms(checkpoint().at))
  group_id = teacher.send(Server.groups.add("Today {number}"))
  teacher.send(Server.sessions.add(group_id, 1, none, march(1, hour: now.time.hour + 1), []))
  latecomer = enrolled(teacher, "late-{name}", group_id)
  wait(1h, jumps: 1)
  seen = Seen.of(teacher.send(Server.sessions.of_group(group_id))[0])
  teacher.send(Server.rosters.mark_absent(latecomer.id, seen))
  teacher.send(Server.rosters.mark_present(latecomer.id, seen))
}
