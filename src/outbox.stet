// Mail about lessons. Each is saved with the change that causes it, and sent afterward.
import error
import json { Json }
import smtp
import server/backend { Tx }
import server/jobs
import server/mail
import ./mail_settings { Mailer }
import ./state { database }

data Letter { person_id: Text, subject: Text, text: Text }

Letter is Json { is_saved = true }

data Letters {}

Letters is jobs.Queue {
  name = "letters"
  Value = Letter
}

pub fn send(edit tx: Tx, person_id: Str, subject: Str, text: Str) {
  Letters {}.add(edit tx, person_id, Letter { person_id, subject, text })
}

// Runs until the server stops. `account_mail.send_links` logs what's wrong with the settings.
pub fn deliver_all() {
  (mailer, site_url) = (mail_settings.mailer(), mail_settings.site_url()) catch _ { return }
  Letters {}.run_calls(database, :one_peer, job => deliver(mailer, site_url, job))
}

fn deliver(mailer: Mailer, site_url: Href, job: jobs.Job<Letter>) {
  member = database.members().get(job.value.person_id) else return
  if member.disabled { return }
  address =
    smtp.Address.parse_international(member.name) else fail jobs.give_up(error.other("bad address"))
  message = smtp.Mail {
    sender: smtp.Mailbox { name: "Rattrapage", address: mailer.sender },
    to: [smtp.Mailbox { name: "", address }],
    subject: job.value.subject,
    text: "{job.value.text}\n\nYour lessons are at {site_url}\n",
  }

  with mail.Transport = mailer.relay {
    jobs.require_sent(mail.try_send(job.idempotency_key, message))
  }
}
