// The order of mail. school.tests has the schedule.
import calls { Edit }
import random
import tasks
import server/saved_state
import server/scenarios {
  Behavior, Checkpoint, PeerResponse, kill, power_loss, set_peer, set_peer_behavior, start, wait,
}
import ./dates { in_march, march }
import ./mailboxes { mailbox, quiet_checkpoint }
import ./main { play }
import ./school { School, open_school }
import ./sessions
import ./state { sample_state }
import ./vacations

with scenarios

// Moves Oak's lesson 2 to this day, and returns what its members are told.
fn move_to(school: School, day: Int) -> Text {
  slot = Edit.of(school.session(school.oak, 2).slot, march(day))
  saved = school.teacher.send(Server.sessions.change(school.oak, 2, slot))
  "Lesson 2 with Oak is now on {saved.when_text()}."
}

fn answer_for_ann(status: Int) {
  behavior = Behavior { response: :status(status), path: "ann@example.com" }
  set_peer_behavior("smtp", behavior, optional: true)
}

test "after an outage, the newest mail has the present date, even if the server restarted" {
  set_time_limit(2m)
  play(() => {
    school = open_school()
    since = quiet_checkpoint()
    set_peer("smtp", :down)
    first = move_to(school, 11)
    wait(10m)
    if each(false, true) {
      kill()
      start([])
    }

    wait(10m)
    set_peer("smtp", :ok)
    wait(5m)
    last = move_to(school, 9)
    wait(20m)
    for name in ["ann", "al"] {
      mails = mailbox(name, since).mails()
      expect mailbox(name, since).first_lines() == [first, last] and mails.size == 2

      // As in "Mon, 01 Mar 2027 09:26:00 +0000", so within a day they compare as text.
      expect mails[0].header("date") <= mails[1].header("date")
    }
  })
}

fn mend_relay() {
  set_peer_behavior("smtp", Behavior { path: "ann@example.com" }, optional: true)
  set_peer("smtp", :ok, optional: true)
}

// The first screen's notices are saved with their causes, so they say what the order should be.
fn check_against_notices(school: School, since: Checkpoint) {
  expect mailbox("ann", since).first_lines() == school.ann.notices()
  expect mailbox("al", since).first_lines() == school.al.notices()
}

test "whatever the relay and the server go through, each person gets all their mail in order" (
  seed: u32,
) {
  set_time_limit(5m)
  play(() => {
    school = open_school()
    since = quiet_checkpoint()
    var rng = random.new(seed)
    for _ in 0..30 {
      match rng.below(12) {
        0 | 1 | 2 => _ = move_to(school, 2 + rng.below(13))
        3 => _ = school.teacher.send(Server.vacations.go_away(school.ann.id, in_march(15)))
        4 => _ = school.teacher.send(Server.vacations.come_back(school.ann.id, in_march(15)))
        5 => set_peer(
          "smtp",
          [PeerResponse.down, :stall, :status(451)][rng.below(3)],
          optional: true,
        )
        6 => answer_for_ann(450)
        7 => mend_relay()
        8 => {
          if rng.chance(0.5) { kill() } else { power_loss() }
          start([])
        }
        else => wait([1s, 10s, 70s][rng.below(3)])
      }
    }

    mend_relay()
    wait(30m)
    check_against_notices(school, since)
  })
}

test "changes that race are mailed in the order that they were saved, whatever fails" {
  set_time_limit(5m)
  play(() => {
    school = open_school()
    since = quiet_checkpoint()
    presses = [
      Server.vacations.go_away(school.ann.id, in_march(8)),
      Server.vacations.go_away(school.ann.id, in_march(15)),
    ]

    simulate(() => {
      _ = tasks.map_index(2, i => school.teacher.post_call(presses[i]))
      wait(1s)
    })

    wait(30m, jumps: 30)
    check_against_notices(school, since)
  })
}

test "an outage of several days loses no mail, and word of a chair keeps its place" {
  set_time_limit(2m)
  play(() => {
    school = open_school()
    school.ann.give_up(school.session(school.oak, 3))
    since = quiet_checkpoint()
    set_peer("smtp", each(PeerResponse.down, :status(451)))
    first = move_to(school, 11)
    school.bo.give_up(school.session(school.elm, 3))
    wait(24h * 5)
    last = move_to(school, 9)
    set_peer("smtp", :ok)
    wait(30m)
    expect mailbox("ann", since).first_lines()
      == [first, "You can make up lesson 3 with Elm on Wed, Mar 17.", last]
  })
}

test "one person's stuck mail holds up nobody else's, and one that's refused isn't waited for" {
  play(() => {
    school = open_school()
    since = quiet_checkpoint()
    is_refused = each(false, true)
    answer_for_ann(if is_refused { 550 } else { 450 })
    var news = [11, 12].map(day => move_to(school, day))
    wait(1s)
    expect mailbox("al", since).first_lines() == news and mailbox("ann", since).first_lines() == []

    mend_relay()
    news.push(move_to(school, 9))
    wait(30m)
    expect mailbox("ann", since).first_lines() == news[if is_refused { 2 } else { 0 }..]
  })
}

test "a mail that the relay goes on refusing holds up its reader's next for only three days" {
  set_time_limit(2m)
  play(() => {
    school = open_school()
    since = quiet_checkpoint()
    answer_for_ann(554)
    news = [11, 12].map(day => move_to(school, day))
    (hours, given_up) = each((70, 0), (74, 1))
    wait(1h * hours)
    mend_relay()
    wait(30m)
    expect mailbox("ann", since).first_lines() == news[given_up..]
    expect since.was_logged("gave up on a mail") == (given_up == 1)
  })
}

test "the jobs that an earlier release left are lined up, ahead of new mail" {
  var db = sample_state(), tx = saved_state.fake_tx("", Moment.epoch(), 0)
  db.names.put("ann", "Ann")
  for text in ["1", "2", "3"] {
    Letters {}.add(edit tx, "ann", Letter { person_id: "ann", subject: "", text })
  }

  line_up_old_jobs(edit db, edit tx)
  send(edit db, edit tx, "ann", "", "4")
  expect Letters {}.count_for(tx, "ann") == 1 and Letters {}.first_for(tx, "ann")?.value.text == "1"
  expect db.waiting_letters.all().values().map(it => it.text) == ["2", "3", "4"]
}
