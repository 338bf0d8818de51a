// One dancer's entry on a class's list. A list is kept in the order that they signed up.
import ../share/parts { Choice, Part }
import ../share/standing { Standing }
import ./mix { Mix }

// `part` is what they dance once they're in, and none while they wait.
pub data Signup { dancer_id: Text, choice: Choice, part: Part? = none }
  where (if part is some(taken) { choice.allows(taken) } else { true })

pub fn Signup.is_in(self) -> Bool { @part is not none }
pub fn Signup.is_waiting(self) -> Bool { @part is none }

// The part that they could switch from. It's none unless they chose either, and are in.
pub fn Signup.flexible_part(self) -> Part? {
  if @choice is :either { @part } else { none }
}

pub fn Signup.standing(self) -> Standing { Standing { choice: @choice, part: @part } }

pub fn dancing(signups: [Signup], part: Part) -> Int { signups.count(it => it.part == part) }

pub fn headcount(signups: [Signup]) -> Int { dancing(signups, :lead) + dancing(signups, :follow) }

pub fn imbalance(signups: [Signup]) -> Int {
  (dancing(signups, :lead) - dancing(signups, :follow)).abs()
}

pub fn admitted(signups: [Signup]) -> Mix { mix_of(signups, is_in: true) }
pub fn waiting(signups: [Signup]) -> Mix { mix_of(signups, is_in: false) }

fn mix_of(signups: [Signup], is_in: Bool) -> Mix {
  Mix {
    leads: signups.count(it => it.is_in() == is_in and it.choice == :lead),
    follows: signups.count(it => it.is_in() == is_in and it.choice == :follow),
    flexible: signups.count(it => it.is_in() == is_in and it.choice == :either),
  }
}

pub spec fn flexible_dancing(signups: [Signup], part: Part) -> Int {
  signups.count(it => it.choice == :either and it.part == part)
}

// Each side is made up of those who chose its part, and some of the flexible dancers.
pub proof fn sides_add_up(signups: [Signup]) {
  spec mix = admitted(signups)
  claim dancing(signups, :lead) == mix.leads + flexible_dancing(signups, :lead)
  claim dancing(signups, :follow) == mix.follows + flexible_dancing(signups, :follow)
  claim mix.flexible == flexible_dancing(signups, :lead) + flexible_dancing(signups, :follow)

  if signups.size > 0 { sides_add_up(signups[..signups.size - 1]) }
}

// Those who wait are the first who does, and the ones behind them.
pub proof fn waiting_from(signups: [Signup], first: Int) {
  require 0 <= first < signups.size and signups[first].is_waiting()
  require every at in 0..first { signups[at].is_in() }

  spec behind = waiting(signups[first + 1..])
  claim waiting(signups).leads == behind.leads + Int(signups[first].choice == :lead)
  claim waiting(signups).follows == behind.follows + Int(signups[first].choice == :follow)
  claim waiting(signups).flexible == behind.flexible + Int(signups[first].choice == :either)

  if first > 0 { waiting_from(signups[1..], first - 1) }
}
