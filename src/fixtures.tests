// Sample data for the other tests.
import time
import ../share/parts { Choice, Part }
import ./dance_class { Class, Details }
import ./limits { Limits }
import ./signup { Signup }

// A scene starts on Monday, March 1, just after 09:00 UTC, so this class is that Friday evening.
pub fn lindy_hop(size: Int = 6, max_imbalance: Int = 1) -> Details {
  Details {
    title: "Lindy Hop",
    venue: "Corn Hall",
    about: "",
    day: march(5),
    time: time.TimeOfDay { hour: 19, minute: 30, second: 0, ms: 0 },
    zone: "UTC",
    limits: Limits { size, max_imbalance },
  }
}

pub fn march(day: Int) -> time.Date { time.Date { year: 2027, month: 3, day } }

pub fn sample_class() -> Class {
  details = lindy_hop()
  Class { teacher_id: "tess", details, starts: details.day.at(details.time) }
}

// A sketch has a word for each sign-up, in order. A small letter is a dancer who waits, and a
// capital one is in. EL chose either and is leading, and EF is following.
const sketch_words: List<(Text, Choice, Part?)> = [
  ("l", :lead, none),
  ("f", :follow, none),
  ("e", :either, none),
  ("L", :lead, some(:lead)),
  ("F", :follow, some(:follow)),
  ("EL", :either, some(:lead)),
  ("EF", :either, some(:follow)),
]

// The dancers' ids are "0", "1" and so on.
pub fn signups_from(sketched: Str) -> List<Signup> {
  var signups = List<Signup>()
  for word in sketched.words() {
    (_, choice, part) = sketch_words.first_where(it => it.0 == word) else panic("no such word")
    signups.push(Signup { dancer_id: "{signups.size}", choice, part })
  }

  signups
}

pub fn sketch(signups: [Signup]) -> Text { signups.map(word_for).join(" ") }

fn word_for(entry: Signup) -> Text {
  (word, _, _) =
    sketch_words.first_where(it => it.1 == entry.choice and it.2 == entry.part) else never
  word
}
