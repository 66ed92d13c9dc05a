// Sends updates by email too, since a visit may fill before someone next opens the app.
import error
import json { Json }
import smtp
import server/jobs
import server/mail
import server/saved_state { Tx }
import ./mail_settings { Mailer }
import ./state { State, Update, database }
import ./update_kinds { kind_of, treatment }

const most_per_hour = 20

data Letter { user_id: Text, update_id: Text }

Letter is Json { is_saved = true }

data UpdateMail {}

UpdateMail is jobs.Queue {
  name = "update_mail"
  Value = Letter
}

pub fn queue(edit tx: Tx, user_id: Str, update_id: Str) {
  UpdateMail {}.add(edit tx, user_id, Letter { user_id, update_id })
}

// Sends the queued mail until the server stops. account_mail.stet logs what's wrong with the
// settings.
pub fn send_all() {
  (mailer, site_url) = (mail_settings.mailer(), mail_settings.site_url()) catch _ { return }

  // A person's mail goes one at a time, so that each is counted before the next is considered.
  options = jobs.Options { max_concurrent_per_owner: 1 }
  UpdateMail {}.run(database, :one_peer, job => send_if_due(mailer, site_url, job), count, options)
}

// Returns whether it sent an email that counts toward the limit. That's applied here and not in
// `queue`, since an update may wait for the relay, and be read or replaced meanwhile.
fn send_if_due(mailer: Mailer, site_url: Href, job: jobs.Job<Letter>) -> Bool {
  Letter { user_id, update_id } = job.value
  update = database.state().updates.get((user_id, update_id)) else return false
  member = database.members().get(user_id) else return false
  if not update.is_new or member.disabled { return false }

  counts = treatment(kind_of(update)).is_mail_limited
  left = most_per_hour - mailed_in_last_hour(database.state(), user_id, Clock.now()).size
  if counts and left <= 0 { return false }

  send(mailer, site_url, member.name, update, job.idempotency_key, is_last: counts and left == 1)
  counts
}

fn count(edit db: State, edit tx: Tx, letter: Letter, counts: Bool) {
  if counts {
    db.mailed.put(letter.user_id, mailed_in_last_hour(db, letter.user_id, tx.now) + [tx.now])
  }
}

fn mailed_in_last_hour(db: State, user_id: Str, now: Moment) -> List<Moment> {
  times = db.mailed.get(user_id) else return []
  times.filter(time => time >= now - 1h)
}

fn send(mailer: Mailer, site_url: Href, to: Str, update: Update, key: Str, is_last: Bool) {
  address = smtp.Address.parse_international(to) else fail jobs.give_up(error.other("bad address"))
  link: Href = match update.subject {
    :job(id) => "{site_url}/jobs/{id}"
    :visit(id) => "{site_url}/visits/{id}"
  }

  opt_out: Href = "{site_url}/updates"
  var text = "{update.text}\n\n{link}\n\n"
  if is_last {
    text.add("You've reached the limit of {most_per_hour} updates in an hour by email.\n")
    text.add(
      "For now, any more are only in the app, unless your household's visit is called off or moves.\n\n"
    )
  }

  message = smtp.Mail {
    sender: smtp.Mailbox { name: "While You're on Our Street", address: mailer.sender },
    to: [smtp.Mailbox { name: "", address }],
    subject: if update.subject is :job(_) { "You have a quote" } else { "News about a visit" },
    text: "{text}You can turn these emails off at {opt_out}\n",
  }

  jobs.require_sent(mail.try_send_smtp(mailer.relay, key, message))
}
