// Sample data for the other tests.
import time
import ./dance_class { Class, Details }
import ./limits { Limits }

// A scene starts on Monday, March 1, just after 09:00 UTC, so this class is that Friday evening.
pub fn lindy_hop(size: Int = 6, max_imbalance: Int = 1) -> Details {
  Details {
    title: "Lindy Hop",
    venue: "Corn Hall",
    about: "",
    day: march(5),
    time: time.TimeOfDay { hour: 19, minute: 30, second: 0, ms: 0 },
    zone: "UTC",
    limits: Limits { size, max_imbalance },
  }
}

pub fn march(day: Int) -> time.Date { time.Date { year: 2027, month: 3, day } }

pub fn sample_class() -> Class {
  details = lindy_hop()
  Class { teacher_id: "tess", details, starts: details.day.at(details.time) }
}
