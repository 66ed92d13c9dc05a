// Sends each update by email too, since a visit may fill before someone next opens the app.
import error
import json { Json }
import smtp
import server/jobs
import server/mail
import server/saved_state { Tx }
import ./mail_settings { Mailer }
import ./state { Update, database }

data Letter { user_id: Text, update_id: Text }

Letter is Json { is_saved = true }

data UpdateMail {}

UpdateMail is jobs.Queue {
  name = "update_mail"
  Value = Letter
}

pub fn queue(edit tx: Tx, user_id: Str, update_id: Str) {
  UpdateMail {}.add(edit tx, user_id, Letter { user_id, update_id })
}

// Sends the queued mail until the server stops. account_mail.stet logs what's wrong with the
// settings.
pub fn send_all() {
  (mailer, site_url) = (mail_settings.mailer(), mail_settings.site_url()) catch _ { return }
  UpdateMail {}.run_calls(database, :one_peer, job => {
    Letter { user_id, update_id } = job.value
    update = database.state().updates.get((user_id, update_id)) else return
    member = database.members().get(user_id) else return
    if update.is_new and not member.disabled {
      send(mailer, site_url, member.name, update, job.idempotency_key)
    }
  })
}

fn send(mailer: Mailer, site_url: Href, to: Str, update: Update, key: Str) {
  address = smtp.Address.parse_international(to) else fail jobs.give_up(error.other("bad address"))
  link: Href = match update.subject {
    :job(id) => "{site_url}/jobs/{id}"
    :visit(id) => "{site_url}/visits/{id}"
  }

  opt_out: Href = "{site_url}/updates"

  message = smtp.Mail {
    sender: smtp.Mailbox { name: "While You're on Our Street", address: mailer.sender },
    to: [smtp.Mailbox { name: "", address }],
    subject: if update.subject is :job(_) { "You have a quote" } else { "News about a visit" },
    text: "{update.text}\n\n{link}\n\nYou can turn these emails off at {opt_out}\n",
  }

  jobs.require_sent(mail.try_send_smtp(mailer.relay, key, message))
}
