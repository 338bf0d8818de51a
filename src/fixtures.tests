// Sample data for the other tests.
import time
import ../share/parts { Choice, Part }
import ./admission
import ./dance_class { Class, Details }
import ./limits { Limits }
import ./signup { Signup }

// A scene starts on Monday, March 1, just after 09:00 UTC, so this class is that Friday evening.
pub fn lindy_hop(size: Int = 6, max_imbalance: Int = 1) -> Details {
  Details {
    title: "Lindy Hop",
    venue: "Corn Hall",
    about: "",
    day: march(5),
    time: time.TimeOfDay { hour: 19, minute: 30, second: 0, ms: 0 },
    zone: "UTC",
    limits: Limits { size, max_imbalance },
  }
}

pub fn march(day: Int) -> time.Date { time.Date { year: 2027, month: 3, day } }

pub fn sample_class() -> Class {
  details = lindy_hop()
  Class { teacher_id: "tess", details, starts: details.day.at(details.time) }
}

// A sketch has a word for each sign-up, in order. A small letter is a dancer who waits, and a
// capital one is in. EL chose either and is leading, and EF is following.
const sketch_words: List<(Text, Choice, Part?)> = [
  ("l", :lead, none),
  ("f", :follow, none),
  ("e", :either, none),
  ("L", :lead, some(:lead)),
  ("F", :follow, some(:follow)),
  ("EL", :either, some(:lead)),
  ("EF", :either, some(:follow)),
]

// The dancers' ids are "0", "1" and so on.
pub fn signups_from(sketched: Str) -> List<Signup> {
  var signups = List<Signup>()
  for word in sketched.words() {
    (_, choice, part) = sketch_words.first_where(it => it.0 == word) else panic("no such word")
    signups.push(Signup { dancer_id: "{signups.size}", choice, part })
  }

  signups
}

pub fn sketch(signups: [Signup]) -> Text { signups.map(word_for).join(" ") }

fn word_for(entry: Signup) -> Text {
  (word, _, _) =
    sketch_words.first_where(it => it.1 == entry.choice and it.2 == entry.part) else never
  word
}

// The parts of those who are in, by id.
pub fn parts_of(signups: [Signup]) -> Map<Text, Part> {
  Map.of(signups.filter(it => it.is_in()), it => (copy it.dancer_id, it.part else never))
}

// Every sketch of up to `longest` dancers who are waiting.
fn queues(longest: Int) -> List<Text> {
  if longest == 0 { return [""] }
  var found: List<Text> = [""]
  for rest in queues(longest - 1) {
    for word in ["l", "f", "e"] { found.push("{word} {rest}") }
  }

  found
}

// Calls `visit` with thousands of small lists, which haven't been settled. Among them are classes
// that are empty, full and over their imbalance limit.
pub fn each_small_list(visit: fn([Signup], Limits)) {
  for leads in 0..=3 {
    for follows in 0..=3 {
      for flexible in 0..=2 {
        inside = "L ".repeat(leads) + "F ".repeat(follows) + "EL ".repeat(flexible)
        taken = leads + follows + flexible
        for queue in queues(3) {
          signups = signups_from(inside + queue)
          for size in max(2, taken)..=taken + 3 {
            for max_imbalance in 0..=2 { visit(signups, Limits { size, max_imbalance }) }
          }
        }
      }
    }
  }
}

// The same lists, as they'd be saved.
pub fn each_small_class(visit: fn([Signup], Limits)) {
  each_small_list((unsettled, limits) => {
    var signups: List<Signup> = unsettled
    admission.settle(edit signups, limits)
    visit(signups, limits)
  })
}
