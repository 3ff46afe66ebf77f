// The order of mail. school.tests has the schedule.
import calls { Edit }
import server/scenarios { Checkpoint, OutgoingCall, checkpoint, kill, set_peer, start, wait }
import ./main { play }
import ./school { School, open_school }
import ./sessions { march }

with scenarios

// Moves Oak's lesson 2 to this day, and returns what its members are told.
fn move_to(school: School, day: Int) -> Text {
  slot = Edit.of(school.session(school.oak, 2).slot, march(day))
  saved = school.teacher.send(Server.sessions.change(school.oak, 2, slot))
  "Lesson 2 with Oak is now on {saved.when_text()}."
}

fn mails_to(name: Str, since: Checkpoint) -> List<OutgoingCall> {
  since.outgoing_calls("MAIL {name}@example.com")
}

fn first_lines(name: Str, since: Checkpoint) -> List<Text> {
  mails_to(name, since).map(mail => Text(mail.body.lines()[0]))
}

test "after an outage, the newest mail has the present date, even if the server restarted" {
  set_time_limit(2m)
  play(() => {
    school = open_school()
    wait(1m)
    since = checkpoint()
    set_peer("smtp", :down)
    first = move_to(school, 11)
    wait(10m)
    if each(false, true) {
      kill()
      start([])
    }

    wait(10m)
    set_peer("smtp", :ok)
    wait(5m)
    last = move_to(school, 9)
    wait(20m)
    for name in ["ann", "al"] {
      expect first_lines(name, since) == [first, last]

      // As in "Mon, 01 Mar 2027 09:26:00 +0000", so within a day they compare as text.
      expect mails_to(name, since)[0].header("date") <= mails_to(name, since)[1].header("date")
    }
  })
}
