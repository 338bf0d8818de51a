// One dancer's entry on a class's list. A list is kept in the order that they signed up.
import ../share/parts { Choice, Part }
import ./mix { Mix }

// `part` is what they dance once they're in, and none while they wait.
pub data Signup { dancer_id: Text, choice: Choice, part: Part? = none }
  where (if part is some(taken) { choice.allows(taken) } else { true })

pub fn Signup.is_in(self) -> Bool { @part is not none }
pub fn Signup.is_waiting(self) -> Bool { @part is none }

pub fn dancing(signups: [Signup], part: Part) -> Int { signups.count(it => it.part == part) }

pub fn headcount(signups: [Signup]) -> Int { dancing(signups, :lead) + dancing(signups, :follow) }

pub fn imbalance(signups: [Signup]) -> Int {
  (dancing(signups, :lead) - dancing(signups, :follow)).abs()
}

pub fn admitted(signups: [Signup]) -> Mix { mix_of(signups, is_in: true) }
pub fn waiting(signups: [Signup]) -> Mix { mix_of(signups, is_in: false) }

fn mix_of(signups: [Signup], is_in: Bool) -> Mix {
  Mix {
    leads: signups.count(it => it.is_in() == is_in and it.choice == :lead),
    follows: signups.count(it => it.is_in() == is_in and it.choice == :follow),
    flexible: signups.count(it => it.is_in() == is_in and it.choice == :either),
  }
}
