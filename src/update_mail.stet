// Emails the updates that change someone's plans.
import error
import json { Json }
import smtp
import zone
import server/jobs
import server/mail
import server/saved_state { Tx }
import ../share/news { News }
import ./dance_class { Class, Details }
import ./mail_settings { Mailer }
import ./state { database }

data Letter { user_id: Text, class_id: Text, news: News }

Letter is Json {
  is_saved = true
  user_id as "dancer_id"
}

data Letters {}

Letters is jobs.Queue {
  name = "update_mail"
  Value = Letter
}

// A part may change many times as a class fills, so that isn't mailed. Nothing is queued for a
// disabled account, or it could be sent once that's enabled.
pub fn queue(edit tx: Tx, user_id: Str, class_id: Str, news: News) {
  if news is :part_changed(_) or tx.members.get(user_id)?.disabled == true { return }
  Letters {}.add(edit tx, class_id, Letter { user_id, class_id, news })
}

// Runs until the server stops. `account_mail.send_links` logs what's wrong with the settings.
pub fn send_queued() {
  (mailer, site_url) = (mail_settings.mailer(), mail_settings.site_url()) catch _ { return }
  Letters {}.run_calls(database, :one_peer, job => send(mailer, site_url, job.value))
}

// If this fails, it's called again later.
fn send(mailer: Mailer, site_url: Href, letter: Letter) {
  class = database.state().classes.get(letter.class_id) else panic("a class is never removed")
  member = database.members().get(letter.user_id)
    else panic("an account that has been used is never removed")
  news = as_of_now(letter, class, Clock.now()) else return
  if member.disabled { return }

  address =
    smtp.Address.parse_international(member.name) else fail jobs.give_up(error.other("bad address"))
  note = if may_change_part(letter.user_id, news, class) { flexible_note } else { "" }
  link: Href = "{site_url}/classes/{letter.class_id}"
  message = smtp.Mail {
    sender: smtp.Mailbox { name: "Leads and Follows", address: mailer.sender },
    to: [smtp.Mailbox { name: "", address }],
    subject: news.sentence(class.details.title),
    text: "{describe(class.details)}\n{note}{link}\n",
  }

  with mail.Transport = mailer.relay { jobs.require_sent(mail.try_send("", message)) }
}

// A letter can be held up, and "You're in" mustn't reach someone who no longer is, or come too late
// to use. The rest still go once a class has started, since they may expect it on a later day.
fn as_of_now(letter: Letter, class: Class, now: Moment) -> News? {
  entry = class.signups.first_where(it => it.dancer_id == letter.user_id)
  match letter.news {
    :removed => if entry is none { :removed } else { none }
    :canceled => :canceled
    _ if class.is_canceled => none
    _ if entry is none and letter.user_id != class.teacher_id => none
    :moved => :moved
    _ if now >= class.starts => none
    :admitted(_) | :part_changed(_) => :admitted(try entry?.part)
  }
}

const flexible_note = "You chose either, so your part may change without another email.\n\n"

fn may_change_part(user_id: Str, news: News, class: Class) -> Bool {
  news is :admitted(_) and class.signups.any(it => it.dancer_id == user_id and it.choice is :either)
}

fn describe(details: Details) -> Text {
  when = zone.format("%A, %B %-d at %-I:%M %p", details.day.at(details.time))
  "{details.title}\n{when} ({details.zone} time)\n{details.venue}\n"
}
