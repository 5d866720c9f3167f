// The mail that tells a bride what a fitter has done about her place, and the fitters that a bride
// has asked for a change. It never has a wedding date or measurements.
import error
import json { Json }
import logging
import smtp
import time
import zone
import server/backend { Tx }
import server/jobs
import server/mail
import ./access
import ./hold { Hold }
import ./line { Line }
import ./mail_settings { Mailer }
import ./roles { Role }
import ./shop_clock { date_at_shop }
import ./state { database, State }

type News =
  | invited
  | withdrawn
  | released
  | held_until(time.Date)
  | held_for_good
  | asked
  | answered(Answer)
  | lost_offer(gown_name: Text)

pub type Answer = approved | declined | offered(gown_name: Text)

// A notice that gives a release day is a warning, and has a row in `State.unsent_warnings`.
data Warning { id: Text, bride_id: Text }

data Notice { address: Text, gown_name: Text, news: News, warning: Warning? = none }
Notice is Json { is_saved = true }

data Notices {}

Notices is jobs.Queue {
  name = "notices"
  Value = Notice
}

// Tells each bride who gains or loses a place by a fitter's change to a line. The notices are saved
// with that change, so a crash can't lose them.
pub fn tell_of_change(edit tx: Tx, db: State, gown_id: Str, before: Line, after: Line) {
  for bride_id, _ in after.places {
    if not before.places.has(bride_id) { tell(edit tx, db, gown_id, bride_id, :invited) }
  }

  for bride_id, place in before.places {
    if after.places.has(bride_id) { continue }
    tell(edit tx, db, gown_id, bride_id, if place.is_accepted { :released } else { :withdrawn })
  }
}

// Tells a bride whose account has just been disabled what that means for her accepted place.
pub fn tell_of_hold(edit tx: Tx, edit db: State, gown_id: Str, bride_id: Str, hold: Hold) {
  match hold {
    :until(first_day) | :ended(first_day) => {
      warning = Warning { id: tx.new_id(), bride_id }
      db.unsent_warnings.put(bride_id, warning.id)
      tell(edit tx, db, gown_id, bride_id, :held_until(first_day), warning: warning)
    }
    :for_good => tell(edit tx, db, gown_id, bride_id, :held_for_good)
  }
}

// `gown_id` is the gown that she holds.
pub fn tell_of_answer(edit tx: Tx, db: State, gown_id: Str, bride_id: Str, answer: Answer) {
  tell(edit tx, db, gown_id, bride_id, :answered(answer))
}

// `gown_id` is the gown that she holds here too, so this replaces the offer's own mail.
pub fn tell_of_lost_offer(edit tx: Tx, db: State, gown_id: Str, bride_id: Str, offered_name: Text) {
  tell(edit tx, db, gown_id, bride_id, :lost_offer(offered_name))
}

// No later mail replaces one of these, and it replaces none, even to a fitter who is also a bride.
pub fn tell_of_request(edit tx: Tx, db: State, gown_id: Str) {
  gown_name = db.gown_name(gown_id)
  fitters = tx.members.list().items.filter(it => it.role >= Role.fitter.rank() and not it.disabled)
  for fitter in fitters {
    Notices {}.add(edit tx, fitter.id, Notice { address: fitter.name, gown_name, news: :asked })
  }
}

// A bride whose account is disabled is told too, since she can't sign in to look.
fn tell(edit tx: Tx, db: State, gown_id: Str, bride_id: Str, news: News, warning: Warning? = none) {
  member = tx.members.get(bride_id) else return
  gown_name = db.gown_name(gown_id)

  // Jobs run in any order, so older news of this place that's still waiting has to go.
  owner: Text = "{gown_id} {bride_id}"
  Notices {}.remove_for(edit tx, owner)
  Notices {}.add(edit tx, owner, Notice { address: member.name, gown_name, news, warning })
}

// Sends notices until the server stops. account_mail.stet logs what's wrong with the settings.
pub fn send_all() {
  mailer = mail_settings.mailer() catch _ { return }
  site_url = mail_settings.site_url() catch _ { return }
  Notices {}.run(
    database,
    :one_peer,
    job => send_if_due(mailer, site_url, job.value, job.idempotency_key),
    record,
    // So that news of a place doesn't overtake a mail that the relay is still taking.
    options: jobs.Options { max_concurrent_per_owner: 1 },
  )
}

// Returns whether the relay took it.
fn send_if_due(mailer: Mailer, site_url: Href, notice: Notice, key: Str) -> Bool {
  claim if succeeds and result { send returned _ }

  warning = notice.warning else {
    send(mailer, site_url, notice, key)
    return true
  }

  {
    if not is_due(warning) { return false }
    send(mailer, site_url, notice, key)
  } catch e {
    // The queue gives up on a mail that fails, but not on one that's put off. A queue of their own
    // would let warnings overtake the other news of a place.
    logging.warn("a bride's warning wasn't sent, so it will be tried again: {e}")
    fail jobs.again_in(5m)
  }

  true
}

fn is_due(warning: Warning) -> Bool {
  (today, db) = (date_at_shop(Clock.now(), backend.server_zone()), database.state())
  warning.is_unsent(db) and access.is_still_held(db, warning.bride_id, today)
}

// If she has been enabled and disabled again, her row is a later warning's.
fn Warning.is_unsent(self, db: State) -> Bool { db.unsent_warnings.get(@bride_id) == @id }

fn record(edit db: State, edit _tx: Tx, notice: Notice, was_sent: Bool) {
  if was_sent and notice.warning is some(warning) and warning.is_unsent(db) {
    db.unsent_warnings.remove(warning.bride_id)
  }
}

fn send(mailer: Mailer, site_url: Href, notice: Notice, key: Str) {
  address = smtp.Address.parse_international(notice.address)
    else fail jobs.give_up(error.other("bad address"))
  link: Href = if notice.news is :asked { "{site_url}/" } else { "{site_url}/wedding" }
  (subject, text) = wording(notice)
  message = smtp.Mail {
    sender: smtp.Mailbox { name: "", address: mailer.sender },
    to: [smtp.Mailbox { name: "", address }],
    subject,
    text: "{text}\n\n{link}\n",
  }

  with mail.Transport = mailer.relay { jobs.require_sent(mail.try_send(key, message)) }
}

fn wording(notice: Notice) -> (Text, Text) {
  match notice.news {
    :invited => (
      "You're invited to wear a gown you love",
      "There's a place for you in {notice.gown_name}. It's held once you accept it here:",
    )
    :withdrawn => (
      "Your invitation has been withdrawn",
      "We're sorry, but the place in {notice.gown_name} is no longer open. Any other invitations are here:",
    )
    :released => (
      "Your gown is no longer held for you",
      "We're sorry, but {notice.gown_name} is no longer held for your wedding, because your account was disabled. If you still want it, please get in touch with the shop. Any new invitation will be here:",
    )
    :held_until(first_day) => (
      "Please get in touch to keep your gown",
      "The shop has disabled your account. If it stays disabled, your place in {notice.gown_name} can be released from {zone.format("%-d %B %Y", first_day.start_of_day())}. {get_in_touch}",
    )
    :held_for_good => (
      "Your account has been disabled, but your gown stays held",
      "The shop has disabled your account, but {notice.gown_name} stays held for your wedding. {get_in_touch}",
    )
    :asked => (
      "A bride has asked for a change",
      "A bride who holds {notice.gown_name} has asked for a new date or hem. Open requests are in the workroom:",
    )
    :answered(:approved) => (
      "Your request has been approved",
      "The fitter has approved your request, and {notice.gown_name} is now held for you as you asked:",
    )
    :answered(:declined) => (
      "Your request has been declined",
      "We're sorry, but the fitter has declined your request. {notice.gown_name} is still held for you as it was:",
    )
    :answered(:offered(other)) => (
      "You've been offered another gown",
      "In answer to your request, the fitter has offered you {other} instead. It isn't held for you unless you take it, and until then you keep {notice.gown_name}:",
    )
    :lost_offer(other) => (
      "The offer of another gown has been withdrawn",
      "We're sorry, but the offer of {other} is no longer open. {notice.gown_name} is still held for you, and your request stays open:",
    )
  }
}

const get_in_touch =
  "Please get in touch with the shop. Once you can sign in again, your place is here:"
