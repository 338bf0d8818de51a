import ../share/news { Report }
import ./fixtures { march, sample_class }

test "an update that an earlier release saved keeps its course and its days, if it had them" {
  (at, course_id) = (Moment.epoch(), each(none, some(Text("c"))))
  saved = UpdateV1 { class_id: "1", title: "Jive", news: :moved, at }
  undated = Update { class_id: "1", course_id: none, title: "Jive", news: :moved, days: none, at }
  expect saved.upgraded() == undated

  dates = Dates { course_id, day: march(6), former_day: march(5) }
  expect UpdateV1 { ..saved, dates }.upgraded()
    == Update { ..undated, course_id, days: Days { day: march(6), former_day: march(5) } }
}

test "an update that an earlier release saved with no date keeps its words" {
  all: [News] = [:admitted(:lead), :part_changed(:follow), :removed, :moved, :canceled]
  expect all.flat_map(it => Report.undated(it).sentences("Salsa")) == [
    "You're in Salsa, leading",
    "You're now following in Salsa",
    "You've been taken off the list for Salsa",
    "Salsa has a new time or place",
    "Salsa has been canceled",
  ]
}

test "a letter that an earlier release saved is still read" {
  (days, former_day) = each(
    ("", none),
    (`,"former_day":"2027-03-04","kept_day":false`, some(FormerDay.left(march(4)))),
    (`,"former_day":"2027-03-04","kept_day":true`, some(FormerDay.kept(march(4)))),
  )
  saved = `{"dancer_id":"0","class_id":"1","news":"moved"` + days + `}`
  letter = Letter { user_id: "0", class_id: "1", news: :moved, former_day }
  expect json.decode_saved<Letter>(saved) == letter

  // A course's line had its former day in either case.
  in_a_course =
    `{"user_id":"0","course_id":"c","lines":[{"letter":` + saved + `,"former_day":"2027-03-04"}]}`
  line = Letter { ..letter, former_day: former_day else :left(march(4)) }
  expect json.decode_saved<CourseLetter>(in_a_course)
    == CourseLetter { user_id: "0", course_id: "c", lines: [line] }
}

test "a letter that an earlier release saved with no day gives the class's day alone" {
  letter = LetterV1 { user_id: "0", class_id: "1", news: :moved }.upgraded()
  expect letter.days(sample_class()) == Days { day: march(5), former_day: march(5) }
}
