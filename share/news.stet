// What a dancer or a teacher is told when someone else's action affects them.
import time
import ./dates
import ./parts { Part }

pub type News = admitted(Part) | part_changed(Part) | removed | moved | canceled

pub fn News.sentence(self, title: Str) -> Text {
  match self {
    :admitted(part) => "You're in {title}, {part.verb()}"
    :part_changed(part) => "You're now {part.verb()} in {title}"
    :removed => "You've been taken off the list for {title}"
    :moved => "{title} has a new time or place"
    :canceled => "{title} has been canceled"
  }
}

// What happened in one week of a course. `former_day` is its day unless it was moved to another.
pub data WeekNews { news: News, day: time.Date, former_day: time.Date }

// `when` says which weeks, as in "on March 5" or "for 3 weeks".
pub fn News.sentence_about(self, title: Str, when: Str) -> Text {
  match self {
    :admitted(part) => "You're in {title} {when}, {part.verb()}"
    :canceled => "{title} is canceled {when}"
    else => "{@sentence(title)} {when}"
  }
}

// One sentence for each thing that happened, with the dates of the weeks that it happened in.
pub fn sentences(title: Str, weeks: [WeekNews]) -> List<Text> {
  var dates_by_news = Map<News, List<Text>>()
  for week in weeks.sorted_by(it => it.day) {
    var date = dates.month_and_day(week.day)
    if week.news is :moved and week.former_day != week.day {
      date.add(" (instead of {dates.month_and_day(week.former_day)})")
    }

    dates_by_news.get_or_insert(week.news, []).push(date)
  }

  dates_by_news.map((news, named) => news.sentence_about(title, "on {dates.listed(named)}"))
}
