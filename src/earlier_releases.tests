import ../share/news { Report }
import ./fixtures { march }

test "an update that an earlier release saved keeps its course and its days, if it had them" {
  (at, course_id) = (Moment.epoch(), each(none, some(Text("c"))))
  saved = UpdateV1 { class_id: "1", title: "Jive", news: :moved, at }
  undated = Update { class_id: "1", course_id: none, title: "Jive", news: :moved, days: none, at }
  expect saved.upgraded() == undated

  dates = Dates { course_id, day: march(6), former_day: march(5) }
  expect UpdateV1 { ..saved, dates }.upgraded()
    == Update { ..undated, course_id, days: Days { day: march(6), former_day: march(5) } }
}

test "an update that an earlier release saved with no date keeps its words" {
  all: [News] = [:admitted(:lead), :part_changed(:follow), :removed, :moved, :canceled]
  expect all.flat_map(it => Report.undated(it).sentences("Salsa")) == [
    "You're in Salsa, leading",
    "You're now following in Salsa",
    "You've been taken off the list for Salsa",
    "Salsa has a new time or place",
    "Salsa has been canceled",
  ]
}
