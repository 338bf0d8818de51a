// Who gets in, written from NOTES.md as plainly as possible. It calls none of the code that it's
// compared with, so that one slip can't change both.
import ../share/parts { Choice }
import ./limits { Limits }

pub data Dancer { name: Text, choice: Choice, is_in: Bool = false }

pub fn let_in(edit list: List<Dancer>, limits: Limits) {
  while next_group(list, limits) is some(group) {
    for at in group { list[at].is_in = true }
  }
}

// The earliest dancer who fits, or else the earliest two who fit together.
fn next_group(list: [Dancer], limits: Limits) -> List<Int>? {
  for at in 0..list.size {
    if fits([at], list, limits) { return [at] }
  }

  for first in 0..list.size {
    for second in first + 1..list.size {
      if fits([first, second], list, limits) { return [first, second] }
    }
  }

  none
}

fn fits(group: [Int], list: [Dancer], limits: Limits) -> Bool {
  if group.any(at => list[at].is_in) { return false }
  before = list.filter(it => it.is_in).map(it => it.choice)
  after = before + group.map(at => list[at].choice)
  after.size <= limits.size
    and (best_gap(after) <= limits.max_imbalance
      or best_gap(after) == best_gap(before) - group.size)
}

fn best_gap(choices: [Choice]) -> Int {
  var best = choices.size
  for leading in choices.count(it => it == :lead)..=choices.count(it => it != :follow) {
    best = min(best, (leading - (choices.size - leading)).abs())
  }

  best
}
