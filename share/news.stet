// What a dancer or a teacher is told when someone else's action affects them.
import time
import ./dates
import ./parts { Part }

pub type News = admitted(Part) | part_changed(Part) | removed | moved | canceled

// A class's day after a change, and before it. They differ only if it was moved to another day.
pub data Days { day: time.Date, former_day: time.Date }

// What happened in a class, or in one week of a course.
pub data DatedNews { news: News, days: Days }

pub fn DatedNews.sentence(self, title: Str) -> Text { @news.sentence(title, "on {@date()}") }

fn DatedNews.date(self) -> Text {
  (day, former_day) = (dates.month_and_day(@days.day), dates.month_and_day(@days.former_day))
  match @news {
    _ if @days.former_day == @days.day => day
    :moved => "{day} (instead of {former_day})"
    :canceled => "{day} (moved from {former_day})"
    else => day
  }
}

// `when` says which weeks, as in "on March 5" or "for 3 weeks".
pub fn News.sentence(self, title: Str, when: Str) -> Text {
  match self {
    :admitted(part) => "You're in {title} {when}, {part.verb()}"
    :part_changed(part) => "You're now {part.verb()} in {title} {when}"
    :removed => "You've been taken off the list for {title} {when}"
    :moved => "{title} has a new time or place {when}"
    :canceled => "{title} is canceled {when}"
  }
}

// One sentence for each thing that happened, with the dates of the weeks that it happened in.
pub fn sentences(title: Str, weeks: [DatedNews]) -> List<Text> {
  var dates_by_news = Map<News, List<Text>>()
  for week in weeks.sorted_by(it => it.days.day) {
    dates_by_news.get_or_insert(week.news, []).push(week.date())
  }

  dates_by_news.map((news, named) => news.sentence(title, "on {dates.listed(named)}"))
}

// All that one update says. It has one line for a single class, and for a course it has one for
// each week and each thing that happened in it. Only an earlier release saved any `undated`.
pub type Report = dated(List<DatedNews>) | undated(News)

pub fn Report.first_news(self) -> News {
  match self {
    :dated(lines) => lines[0].news
    :undated(news) => news
  }
}

pub fn Report.sentences(self, title: Str) -> List<Text> {
  match self {
    :dated(lines) => sentences(title, lines)
    :undated(news) => [undated_sentence(news, title)]
  }
}

// These are the words that such an update had when it was saved.
fn undated_sentence(news: News, title: Str) -> Text {
  match news {
    :admitted(part) => "You're in {title}, {part.verb()}"
    :part_changed(part) => "You're now {part.verb()} in {title}"
    :removed => "You've been taken off the list for {title}"
    :moved => "{title} has a new time or place"
    :canceled => "{title} has been canceled"
  }
}
