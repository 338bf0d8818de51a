// Emails the updates that change someone's plans.
import error
import json { Json }
import smtp
import time
import zone
import server/jobs
import server/mail
import server/saved_state { Tx }
import ../share/news { DatedNews, Days, News }
import ./dance_class { Class, Details }
import ./earlier_releases { LetterV1 }
import ./mail_settings { Mailer }
import ./state { database, Update }

// A class's day before a change, which the change either kept or left. A letter needs no more,
// since it gives the day that the class has when it's sent.
pub type FormerDay = kept(time.Date) | left(time.Date)

// `former_day` is none only if an earlier release queued it.
pub data Letter { user_id: Text, class_id: Text, news: News, former_day: FormerDay? }

pub Letter is Json {
  is_saved = true
  version = 2
  fn upgrade(take old: LetterV1) -> Letter { old.upgraded() }
}

pub fn Letter.new(user_id: Str, update: Update) -> Letter {
  Days { day, former_day } = update.days else panic("a new update has its days")
  Letter {
    user_id,
    class_id: update.class_id,
    news: update.news,
    former_day: if day == former_day { :kept(former_day) } else { :left(former_day) },
  }
}

// The days to give if it's sent while the class is like this.
pub fn Letter.days(self, class: Class) -> Days {
  day = class.details.day
  match @former_day {
    some(:kept(former_day) | :left(former_day)) => Days { day, former_day }
    none => Days { day, former_day: day }
  }
}

data Letters {}

Letters is jobs.Queue {
  name = "update_mail"
  Value = Letter
}

// Nothing is queued for a disabled account, or it could be sent once that's enabled.
pub fn is_mailed(tx: Tx, user_id: Str, news: News) -> Bool {
  // A part may change many times as a class fills.
  news is not :part_changed(_) and tx.members.get(user_id)?.disabled != true
}

pub fn queue(edit tx: Tx, user_id: Str, update: Update) {
  if not is_mailed(tx, user_id, update.news) { return }
  Letters {}.add(edit tx, update.class_id, Letter(user_id, update))
}

// Runs until the server stops. `account_mail.send_links` logs what's wrong with the settings.
pub fn send_queued() {
  (mailer, site_url) = (mail_settings.mailer(), mail_settings.site_url()) catch _ { return }
  Letters {}.run_calls(database, :one_peer, job => send(mailer, site_url, job.value))
}

// If this fails, it's called again later.
fn send(mailer: Mailer, site_url: Href, letter: Letter) {
  class = database.state().classes.get(letter.class_id) else panic("a class is never removed")
  news = as_of_now(letter, class, Clock.now()) else return
  note = if may_change_part(letter.user_id, news, class) { flexible_note } else { "" }
  link: Href = "{site_url}/classes/{letter.class_id}"
  Details { title, venue, .. } = class.details
  text = "{title}\n{day_and_time(class.details)}\n{venue}\n\n{note}{link}\n"
  subject = DatedNews { news, days: letter.days(class) }.sentence(title)
  deliver(mailer, letter.user_id, subject, text)
}

pub fn deliver(mailer: Mailer, user_id: Str, subject: Str, text: Str) {
  member =
    database.members().get(user_id) else panic("an account that has been used is never removed")
  if member.disabled { return }

  address =
    smtp.Address.parse_international(member.name) else fail jobs.give_up(error.other("bad address"))
  message = smtp.Mail {
    sender: smtp.Mailbox { name: "Leads and Follows", address: mailer.sender },
    to: [smtp.Mailbox { name: "", address }],
    subject,
    text,
  }

  with mail.Transport = mailer.relay { jobs.require_sent(mail.try_send("", message)) }
}

// A letter can be held up, and "You're in" mustn't reach someone who no longer is, or come too late
// to use. The rest still go once a class has started, since they may expect it on a later day.
pub fn as_of_now(letter: Letter, class: Class, now: Moment) -> News? {
  // A cancellation keeps nobody from hearing of a move from another day.
  claim if letter.news is :moved
      and letter.former_day is some(:left(former_day))
      and former_day != class.details.day
      and (class.lists(letter.user_id) or letter.user_id == class.teacher_id) {
    result == some(if class.is_canceled { News.canceled } else { News.moved })
  }

  entry = class.signups.first_where(it => it.dancer_id == letter.user_id)
  match letter.news {
    :removed => if entry is none { :removed } else { none }
    :canceled => :canceled
    _ if entry is none and letter.user_id != class.teacher_id => none
    :moved if class.is_canceled and names_another_day(letter, class) => :canceled
    _ if class.is_canceled => none
    :moved => :moved
    _ if now >= class.starts => none
    :admitted(_) | :part_changed(_) => :admitted(try entry?.part)
  }
}

// Its reader may still expect the class on that day, which a cancellation's own letter doesn't
// name.
fn names_another_day(letter: Letter, class: Class) -> Bool {
  letter.former_day is some(:left(day)) and day != class.details.day
}

pub const flexible_note = "You chose either, so your part may change without another email.\n\n"

pub fn may_change_part(user_id: Str, news: News, class: Class) -> Bool {
  news is :admitted(_) and class.signups.any(it => it.dancer_id == user_id and it.choice is :either)
}

pub fn day_and_time(details: Details) -> Text {
  when = zone.format("%A, %B %-d at %-I:%M %p", details.day.at(details.time))
  "{when} ({details.zone} time)"
}
