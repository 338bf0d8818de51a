// How classes and the weeks of a course are dated in messages, updates and mail.
import time
import zone

pub fn month_and_day(day: time.Date) -> Text {
  zone.format("%B %-d", day.at(time.TimeOfDay { hour: 0, minute: 0, second: 0, ms: 0 }))
}

// As in "March 5, March 12 and March 19".
pub fn listed(named: [Text]) -> Text {
  if named.size < 2 { return named.join("") }
  "{named[..named.size - 1].join(", ")} and {named[named.size - 1]}"
}
