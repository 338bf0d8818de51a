// The sentences that the screens build from a class's numbers.
import locale
import ../../share/parts { Choice }
import ../../share/standing { Standing }
import ../../src/class_page { Entry }
import ../../src/class_summary { Numbers, Progress, Summary }
import ../../src/forecast { Outcome, Outlook }

pub fn counted(count: Int, noun: Str) -> Text { count.with_noun(noun, "{noun}s") }

pub fn name_of(entry: Entry) -> Text {
  if entry.is_me { "You" } else { entry.name else "A {entry.standing.choice.noun()}" }
}

pub fn in_line(place_in_line: Int?, choice: Choice) -> Text {
  place = place_in_line else panic("a dancer who waits has a place in line")
  "{ordinal(place)} {choice.noun()} in line"
}

pub fn tally(numbers: Numbers) -> Text {
  sides = "{counted(numbers.leads.dancers, "lead")}, {counted(numbers.follows.dancers, "follow")}"
  if numbers.waiting == 0 { sides } else { "{sides}, {numbers.waiting} waiting" }
}

pub fn weeks_left(course: Progress) -> Text {
  left = course.open_weeks.size
  if left == 0 { return "Course of {course.week_count} weeks, none left" }
  "Course with {left} of {course.week_count} weeks left"
}

// As in "You're in for 2 weeks, waiting for 1 and missing 1".
pub fn standing_in(course: Progress) -> Text {
  counts = [
    ("in for", course.open_weeks.count(it => it?.part is not none)),
    ("waiting for", course.open_weeks.count(it => it is some(Standing { part: none, .. }))),
    ("missing", course.open_weeks.count(it => it is none)),
  ]
  var phrases = List<Text>()
  for (words, count) in counts {
    if count == 0 { continue }
    phrases.push("{words} {if phrases.is_empty() { counted(count, "week") } else { "{count}" }}")
  }

  "You're {locale.list(phrases)}"
}

pub fn free_places(summary: Summary) -> Int {
  summary.details.limits.size - summary.numbers.leads.dancers - summary.numbers.follows.dancers
}

// Why no sign-ups would let a waiting dancer in.
pub fn no_way_in(free: Int) -> Text {
  match free {
    0 => "There isn't room for a new sign-up to let you in."
    1 => "The free place would fill before your turn."
    else => "The {free} free places would fill before your turn."
  }
}

// What a waiting dancer is waiting for, as in "a follow or a flexible dancer to sign up".
pub fn awaited(outlook: Outlook) -> Text {
  match outlook {
    :sign_ups(count, choices) => "{dancers(count, choices)} to sign up"
    :withdrawal(choices) => "{dancers(1, choices)} to give up their place"
    :long_wait => "others to withdraw first"
  }
}

fn dancers(count: Int, choices: [Choice]) -> Text {
  is_any = choices.size == Choice.all.size
  match (count, is_any) {
    (1, true) => "anyone"
    (1, false) => locale.list(choices.map(it => "a {it.noun()}"), :disjunction)
    else => "{count} {locale.list(choices.map(it => "{it.noun()}s"), :disjunction)}"
  }
}

pub fn what_if(outcome: Outcome) -> Text {
  if outcome.is_line_full { return "The waiting list for that part is full." }
  part =
    outcome.part else return "You'd wait, as the {in_line(outcome.place_in_line, outcome.choice)}."
  if outcome.brings_in == 0 { return "You'd be in, {part.verb()}." }
  "You'd be in, {part.verb()}, and bring {counted(outcome.brings_in, "dancer")} off the waiting list."
}

fn ordinal(number: Int) -> Text {
  suffix = match (number % 10, number % 100) {
    (_, 11..=13) => "th"
    (1, _) => "st"
    (2, _) => "nd"
    (3, _) => "rd"
    else => "th"
  }

  "{number}{suffix}"
}

expect [1, 2, 3, 4, 11, 13, 22].map(ordinal) == ["1st", "2nd", "3rd", "4th", "11th", "13th", "22nd"]
