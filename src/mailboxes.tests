// Reading the mail that the server has sent in a scene.
import server/scenarios { Checkpoint, OutgoingCall, becomes_true, checkpoint, now, wait }
import ./quebec_time

// This waits for earlier mail to go.
pub fn quiet_checkpoint() -> Checkpoint {
  wait(1m)
  checkpoint()
}

// What one person has been sent since a checkpoint, oldest first.
pub type Mailbox { address: Text, since: Checkpoint }

pub fn mailbox(name: Str, since: Checkpoint) -> Mailbox {
  Mailbox { address: "{name.lower_ascii()}@example.com", since }
}

pub fn Mailbox.mails(self) -> List<OutgoingCall> { @since.outgoing_calls("MAIL {@address}") }

pub fn Mailbox.subjects(self) -> List<Text> { @mails().map(mail => mail.header("subject")) }

// A crash can have a mail sent twice in a row, with one id, which this shows once.
pub fn Mailbox.first_lines(self) -> List<Text> {
  var lines = List<Text>(), last_id = ""
  for mail in @mails() {
    if mail.header("message-id") != last_id { lines.push(mail.body.lines()[0]) }
    last_id = mail.header("message-id")
  }

  lines
}

// The first line of the newest mail. If there's none yet, this waits for one.
pub fn Mailbox.newest_line(self) -> Text {
  expect becomes_true(20s, () => not @mails().is_empty())
  newest = @mails().last() else panic("a mail has come")
  Text(newest.body.lines()[0])
}

// When each was sent, by Quebec's clock. A long `wait` moves that in jumps, so for the minute to be
// right, those have to be shorter than one.
pub fn Mailbox.times(self) -> List<Text> {
  scene_began = Moment.epoch() + Duration.from_ms(checkpoint().at - now())
  @mails().map(mail => {
    clock = quebec_time.local(scene_began + Duration.from_ms(mail.at)).time
    "{clock.hour}:{clock.minute.zero_pad(2)}"
  })
}
