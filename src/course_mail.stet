// Emails all that one action did to someone's weeks of a course. What's said of each week follows
// the rules for a class, in update_mail.stet.
import json { Json }
import server/jobs
import server/saved_state { Tx }
import ../share/dates
import ../share/news { DatedNews, sentences }
import ./dance_class { Class, Details }
import ./earlier_releases { CourseLetterV1 }
import ./mail_settings { Mailer }
import ./state { database, Update }
import ./update_mail { Letter }

// Each line is what would be a letter by itself, if its week were a single class.
pub data CourseLetter { user_id: Text, course_id: Text, lines: List<Letter> }

pub CourseLetter is Json {
  is_saved = true
  version = 2
  fn upgrade(take old: CourseLetterV1) -> CourseLetter { old.upgraded() }
}

data CourseLetters {}

CourseLetters is jobs.Queue {
  name = "course_mail"
  Value = CourseLetter
}

pub fn queue(edit tx: Tx, user_id: Str, course_id: Str, updates: [Update]) {
  mailed = updates.filter(it => update_mail.is_mailed(tx, user_id, it.news))
  lines = mailed.map(it => Letter(user_id, it))
  if lines.is_empty() { return }
  CourseLetters {}.add(edit tx, course_id, CourseLetter { user_id, course_id, lines })
}

// Runs until the server stops. `account_mail.send_links` logs what's wrong with the settings.
pub fn send_queued() {
  (mailer, site_url) = (mail_settings.mailer(), mail_settings.site_url()) catch _ { return }
  CourseLetters {}.run_calls(database, :one_peer, job => send(mailer, site_url, job.value))
}

// A line that's still true, with its week as that is now.
data Current { week: DatedNews, details: Details, starts: Moment, may_change_part: Bool }

// If this fails, it's called again later.
fn send(mailer: Mailer, site_url: Href, letter: CourseLetter) {
  current =
    letter.lines.filter_map(line => as_of_now(line, week_of(line))).sorted_by(it => it.starts)

  // A week that has closed keeps the title that it had, so this goes by the latest.
  title = current.last()?.details.title else return
  weeks = current.map(it => it.week)
  places = Set.of(current.map(it => "{update_mail.day_and_time(it.details)}, {it.details.venue}"))
  var text = ""
  for sentence in sentences(title, weeks) { text.add("{sentence}.\n") }
  text.add("\n")
  for place in places { text.add("{place}\n") }
  note = if current.any(it => it.may_change_part) { update_mail.flexible_note } else { "" }
  link: Href = "{site_url}/courses/{letter.course_id}"
  update_mail.deliver(mailer, letter.user_id, subject(title, weeks), "{text}\n{note}{link}\n")
}

fn week_of(line: Letter) -> Class {
  database.state().classes.get(line.class_id) else panic("a class is never removed")
}

fn as_of_now(line: Letter, class: Class) -> Current? {
  news = try update_mail.as_of_now(line, class, Clock.now())
  Current {
    week: DatedNews { news, days: line.days(class) },
    details: class.details,
    starts: class.starts,
    may_change_part: update_mail.may_change_part(line.user_id, news, class),
  }
}

// A subject is short, so it leaves the other dates to the text.
fn subject(title: Str, weeks: [DatedNews]) -> Text {
  news = weeks[0].news
  match weeks {
    // The news of a move may be going as a cancellation, to someone who only knows the day that the
    // week left. They'd take a subject without that day to be about another week.
    [week] if news is :canceled => week.sentence(title)
    [week] => news.sentence(title, "on {dates.month_and_day(week.days.day)}")
    _ if weeks.all(it => it.news == news) => news.sentence(title, "for {weeks.size} weeks")
    else => "News about your weeks of {title}"
  }
}
