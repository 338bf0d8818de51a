// The sentences that the screens build from a class's numbers.
import ../../share/parts { Choice }
import ../../src/class_page { Entry }

pub fn counted(count: Int, noun: Str) -> Text { count.with_noun(noun, "{noun}s") }

pub fn name_of(entry: Entry) -> Text {
  if entry.is_me { "You" } else { entry.name else "A {entry.standing.choice.noun()}" }
}

pub fn in_line(place: Int, choice: Choice) -> Text { "{ordinal(place)} {choice.noun()} in line" }

fn ordinal(number: Int) -> Text {
  suffix = match (number % 10, number % 100) {
    (_, 11..=13) => "th"
    (1, _) => "st"
    (2, _) => "nd"
    (3, _) => "rd"
    else => "th"
  }

  "{number}{suffix}"
}

expect [1, 2, 3, 4, 11, 13, 22].map(ordinal) == ["1st", "2nd", "3rd", "4th", "11th", "13th", "22nd"]
