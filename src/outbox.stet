// Mail about lessons. Each is saved with the change that causes it, and sent afterward. A queue
// runs its jobs in any order, so it has only one letter for each person, and their others wait in
// `State.waiting_letters`.
import json { Json }
import logging
import smtp
import server/backend { Tx }
import server/jobs
import server/mail
import server/store
import ./mail_settings { Mailer }
import ./state { State, database }

// A relay that refuses a mail may only be over a limit, or set up wrongly.
const time_to_lift_refusal = 72h

// Its text is as private as a notice's, so no other module can read it.
pub type Letter { person_id: Text, subject: Text, text: Text }

Letter is Json { is_saved = true }
pub Letter is store.Row

data Letters {}

Letters is jobs.Queue {
  name = "letters"
  Value = Letter
}

pub fn send(edit db: State, edit tx: Tx, person_id: Str, subject: Str, text: Str) {
  letter = Letter { person_id, subject, text }
  if Letters {}.count_for(tx, person_id) == 0 {
    Letters {}.add(edit tx, person_id, letter)
  } else {
    last = db.waiting_letters.all().under(person_id).reversed().limit(1).keys().first()?.1 else 0
    db.waiting_letters.insert((person_id, last + 1), letter)
  }
}

// This is part of the change that removes the job that's done.
fn queue_next(edit db: State, edit tx: Tx, done: Letter, _: ()) {
  (key, next) =
    db.waiting_letters.all().under(done.person_id).limit(1).to_list().first() else return
  db.waiting_letters.remove(key)
  Letters {}.add(edit tx, done.person_id, next)
}

// An earlier release may have left several jobs for one person. Run this before serving.
pub fn line_up_old_jobs(edit db: State, edit tx: Tx) {
  for id in db.names.all().keys() {
    if Letters {}.count_for(tx, id) < 2 { continue }
    var found = List<jobs.Job<Letter>>()

    // allow(mass-assignment): A job has only what this module saved.
    while Letters {}.first_for(tx, id) is some(job) {
      Letters {}.cancel(edit tx, job)
      found.push(job)
    }

    for job in found.sorted_by(it => it.added_at) {
      send(edit db, edit tx, id, job.value.subject, job.value.text)
    }
  }
}

// Runs until the server stops. `account_mail.send_links` logs what's wrong with the settings.
pub fn deliver_all() {
  (mailer, site_url) = (mail_settings.mailer(), mail_settings.site_url()) catch _ { return }

  // New letters wait behind one that has failed, so its next try mustn't be far off.
  options = jobs.Options { waits: jobs.doubling(1s, 1m), give_up: :not_ever }

  // allow(mass-assignment): A job has only what this module saved.
  Letters {}.run(database, :one_peer, job => deliver(mailer, site_url, job), queue_next, options)
}

// A letter that can never be sent counts as done, so that the next one gets its turn.
fn deliver(mailer: Mailer, site_url: Href, job: jobs.Job<Letter>) {
  member = database.members().get(job.value.person_id) else return
  if member.disabled { return }
  address = smtp.Address.parse_international(member.name) else {
    logging.error("gave up on a mail to {member.id}: bad address")
    return
  }

  domain = mailer.sender.as_str().cut_last('@').1 else panic("an address has a domain")
  message = smtp.Mail {
    sender: smtp.Mailbox { name: "Rattrapage", address: mailer.sender },
    to: [smtp.Mailbox { name: "", address }],
    subject: job.value.subject,
    text: "{job.value.text}\n\nYour lessons are at {site_url}\n",
    message_id: "{job.idempotency_key}@{domain}",  // so that a mailbox hides a second copy
  }

  sent = mail.send(mailer.relay, message, mail.Options {})
  is_hopeless = sent is :rejected(_) and Clock.now() >= job.added_at + time_to_lift_refusal
  match mail.verdict(sent) {
    :give_up(reason, _) => logging.error("gave up on a mail to {member.id}: {reason}")
    :retry(reason) if is_hopeless => logging.error("gave up on a mail to {member.id}: {reason}")
    verdict => jobs.require_sent(verdict)
  }
}
