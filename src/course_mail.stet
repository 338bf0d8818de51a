// Emails all that one action did to someone's weeks of a course. What's said of each week follows
// the rules for a class, in update_mail.stet.
import json { Json }
import time
import server/jobs
import server/saved_state { Tx }
import ../share/dates
import ../share/news { DatedNews, Days, sentences }
import ./dance_class { Class, Details }
import ./mail_settings { Mailer }
import ./state { database, Update }
import ./update_mail { Letter }

// What would be a letter by itself if the week were a single class. A letter that an earlier
// release saved has its `former_day` only here.
data Line { letter: Letter, former_day: time.Date }

data CourseLetter { user_id: Text, course_id: Text, lines: List<Line> }

CourseLetter is Json { is_saved = true }

data CourseLetters {}

CourseLetters is jobs.Queue {
  name = "course_mail"
  Value = CourseLetter
}

pub fn queue(edit tx: Tx, user_id: Str, course_id: Str, updates: [Update]) {
  lines = updates.filter(it => update_mail.is_mailed(tx, user_id, it.news)).map(it => Line {
    letter: Letter(user_id, it),
    former_day: it.days?.former_day else panic("an update about a course has its week's dates"),
  })

  if lines.is_empty() { return }
  CourseLetters {}.add(edit tx, course_id, CourseLetter { user_id, course_id, lines })
}

// Runs until the server stops. `account_mail.send_links` logs what's wrong with the settings.
pub fn send_queued() {
  (mailer, site_url) = (mail_settings.mailer(), mail_settings.site_url()) catch _ { return }
  CourseLetters {}.run_calls(database, :one_peer, job => send(mailer, site_url, job.value))
}

// A line that's still true, with its week as that is now.
data Current { week: DatedNews, details: Details, starts: Moment, may_change_part: Bool }

// If this fails, it's called again later.
fn send(mailer: Mailer, site_url: Href, letter: CourseLetter) {
  current =
    letter.lines.filter_map(line => as_of_now(line, week_of(line))).sorted_by(it => it.starts)

  // A week that has closed keeps the title that it had, so this goes by the latest.
  title = current.last()?.details.title else return
  weeks = current.map(it => it.week)
  places = Set.of(current.map(it => "{update_mail.day_and_time(it.details)}, {it.details.venue}"))
  var text = ""
  for sentence in sentences(title, weeks) { text.add("{sentence}.\n") }
  text.add("\n")
  for place in places { text.add("{place}\n") }
  note = if current.any(it => it.may_change_part) { update_mail.flexible_note } else { "" }
  link: Href = "{site_url}/courses/{letter.course_id}"
  update_mail.deliver(mailer, letter.user_id, subject(title, weeks), "{text}\n{note}{link}\n")
}

fn week_of(line: Line) -> Class {
  database.state().classes.get(line.letter.class_id) else panic("a class is never removed")
}

fn as_of_now(line: Line, class: Class) -> Current? {
  letter = Letter { ..line.letter, former_day: line.former_day }
  news = try update_mail.as_of_now(letter, class, Clock.now())
  Current {
    week: DatedNews { news, days: Days { day: class.details.day, former_day: line.former_day } },
    details: class.details,
    starts: class.starts,
    may_change_part: update_mail.may_change_part(letter.user_id, news, class),
  }
}

// Twelve dates wouldn't fit, so those are left to the text.
fn subject(title: Str, weeks: [DatedNews]) -> Text {
  first = weeks[0]
  if weeks.any(it => it.news != first.news) { return "News about your weeks of {title}" }
  if weeks.size == 1 and first.news is :canceled { return first.sentence(title) }
  when = if weeks.size == 1 {
    "on {dates.month_and_day(first.days.day)}"
  } else {
    "for {weeks.size} weeks"
  }

  first.news.sentence(title, when)
}
