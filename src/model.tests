// Who gets in, and what a switch of part does, written from NOTES.md as plainly as possible. It
// calls none of the code that it's compared with, so that one slip can't change both.
import ../share/parts { Choice, Part }
import ./limits { Limits }

pub data Dancer { name: Text, choice: Choice, is_in: Bool = false }

pub fn let_in(edit list: List<Dancer>, limits: Limits) {
  while next_group(list, limits) is some(group) {
    for at in group { list[at].is_in = true }
  }
}

// The earliest dancer who fits, or else the earliest two who fit together.
fn next_group(list: [Dancer], limits: Limits) -> List<Int>? {
  for at in 0..list.size {
    if fits([at], list, limits) { return [at] }
  }

  for first in 0..list.size {
    for second in first + 1..list.size {
      if fits([first, second], list, limits) { return [first, second] }
    }
  }

  none
}

fn fits(group: [Int], list: [Dancer], limits: Limits) -> Bool {
  if group.any(at => list[at].is_in) { return false }
  before = list.filter(it => it.is_in).map(it => it.choice)
  after = before + group.map(at => list[at].choice)
  after.size <= limits.size
    and (best_gap(after) <= limits.max_imbalance
      or best_gap(after) == best_gap(before) - group.size)
}

fn best_gap(choices: [Choice]) -> Int {
  var best = choices.size
  for leading in choices.count(it => it == :lead)..=choices.count(it => it != :follow) {
    best = min(best, (leading - (choices.size - leading)).abs())
  }

  best
}

// The parts of those who are in, by name, once one has asked for `wanted`. It's none if that's
// refused.
pub fn after_switch(
  list: [Dancer],
  parts: Map<Text, Part>,
  limits: Limits,
  name: Str,
  wanted: Part,
) -> Map<Text, Part>? {
  flexible = list.filter(it => it.is_in and it.choice == :either).map(it => copy it.name)
  if not flexible.has(name) { return none }
  if parts[name] == wanted { return parts }

  var after = copy parts
  after[name] = wanted
  widens_past_limit = gap(after) > gap(parts) and gap(after) > limits.max_imbalance
  is_most_even = gap(after) == best_gap(list.filter(it => it.is_in).map(it => it.choice))
  if not widens_past_limit and is_most_even { return after }

  partner = try flexible.last_where(it => parts[it] == wanted)
  after[partner] = parts[name]
  after
}

// What a dancer who is in has to be told if they choose the part that they aren't dancing.
pub fn way_to_other_part(
  list: [Dancer],
  parts: Map<Text, Part>,
  limits: Limits,
  name: Str,
  is_week: Bool,
) -> Text {
  wanted = parts[name].other()
  if after_switch(list, parts, limits, name, wanted) is none {
    return "{if is_week { "Leave the course" } else { "Withdraw" }}, and then sign up again."
  }

  button = if wanted == :lead { "Lead instead" } else { "Follow instead" }
  "Press \"{button}\" {if is_week { "on that week's page first" } else { "first" }}."
}

fn gap(parts: Map<Text, Part>) -> Int {
  (parts.values().count(it => it == :lead) - parts.values().count(it => it == :follow)).abs()
}
