// How the weeks of a course are named in messages, updates and mail.
import time
import zone

pub fn month_and_day(day: time.Date) -> Text {
  zone.format("%B %-d", day.at(time.TimeOfDay { hour: 0, minute: 0, second: 0, ms: 0 }))
}
