// Works out who is in, who is waiting, and which part each flexible dancer takes.
import ../share/parts { Part }
import ./limits { Limits }
import ./signup { Signup, admitted, dancing, imbalance }

// Lets in everyone who fits, and then makes the class as even as it can be.
pub fn settle(edit signups: List<Signup>, limits: Limits) {
  while admit_one(edit signups, limits) or admit_two(edit signups, limits) {}
  while switch_one(edit signups) {}
}

// Lets in the earliest dancer who fits. Returns false if there's none.
fn admit_one(edit signups: List<Signup>, limits: Limits) -> Bool {
  mix = admitted(signups)
  at = signups.find_where(it => it.is_waiting() and mix.may_grow_to(mix.plus(it.choice), limits))
    else return false
  admit(edit signups, at)
  true
}

// An even class that allows no imbalance can only grow by two. This lets in whoever has waited
// longest, with the earliest dancer who fits beside them. Returns false if there's none.
fn admit_two(edit signups: List<Signup>, limits: Limits) -> Bool {
  mix = admitted(signups)
  first = signups.find_where(it => it.is_waiting()) else return false
  with_first = mix.plus(signups[first].choice)
  skipped = signups[first + 1..].find_where(it => {
    it.is_waiting() and mix.may_grow_to(with_first.plus(it.choice), limits)
  }) else return false

  admit(edit signups, first)
  admit(edit signups, first + 1 + skipped)
  true
}

fn admit(edit signups: List<Signup>, at: Int) {
  part: Part = match signups[at].choice {
    :lead => :lead
    :follow => :follow
    :either => scarcer_part(signups)
  }

  signups[at] = Signup { ..signups[at], part }
}

// Moves the latest flexible dancer on the larger side to the smaller. Returns false if there's
// none, or if that wouldn't make the class more even.
fn switch_one(edit signups: List<Signup>) -> Bool {
  if imbalance(signups) < 2 { return false }
  part = scarcer_part(signups)
  at = signups.find_last_where(it => it.choice == :either and it.part == part.other())
    else return false
  signups[at] = Signup { ..signups[at], part }
  true
}

fn scarcer_part(signups: [Signup]) -> Part {
  if dancing(signups, :lead) > dancing(signups, :follow) { :follow } else { :lead }
}
