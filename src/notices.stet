// The mail that tells a bride what a fitter has done about her place. It never has measurements.
import error
import json { Json }
import smtp
import server/backend { Tx }
import server/jobs
import server/mail
import ./mail_settings { Mailer }
import ./state { database }

pub type News = invited | withdrawn

data Notice { address: Text, gown_name: Text, news: News }
Notice is Json { is_saved = true }

data Notices {}

Notices is jobs.Queue {
  name = "notices"
  Value = Notice
}

// The notice is saved with the change that it's about, so a crash can't lose it.
pub fn tell(edit tx: Tx, bride_id: Str, gown_name: Str, news: News) {
  member = tx.members.get(bride_id) else return
  if member.disabled { return }
  Notices {}.add(edit tx, bride_id, Notice { address: member.name, gown_name, news })
}

// Sends notices until the server stops. account_mail.stet logs what's wrong with the settings.
pub fn send_all() {
  mailer = mail_settings.mailer() catch _ { return }
  site_url = mail_settings.site_url() catch _ { return }
  Notices {}.run_calls(
    database,
    :one_peer,
    job => send(mailer, site_url, job.value, job.idempotency_key),
  )
}

fn send(mailer: Mailer, site_url: Href, notice: Notice, key: Str) {
  address = smtp.Address.parse_international(notice.address)
    else fail jobs.give_up(error.other("bad address"))
  link: Href = "{site_url}/wedding"
  (subject, text) = wording(notice)
  message = smtp.Mail {
    sender: smtp.Mailbox { name: "", address: mailer.sender },
    to: [smtp.Mailbox { name: "", address }],
    subject,
    text: "{text}\n\n{link}\n",
  }

  with mail.Transport = mailer.relay { jobs.require_sent(mail.try_send(key, message)) }
}

fn wording(notice: Notice) -> (Text, Text) {
  match notice.news {
    :invited => (
      "You're invited to wear a gown you love",
      "There's a place for you in {notice.gown_name}. It's held once you accept it here:",
    )
    :withdrawn => (
      "Your invitation has been withdrawn",
      "We're sorry, but the place in {notice.gown_name} is no longer open. Any other invitations are here:",
    )
  }
}
