// Answers "what if?" about a class. Each answer comes from playing the change out on a copy of the
// list, so it can't disagree with what would really happen.
import ../share/parts { Choice, Part }
import ./limits { Limits }
import ./roster
import ./signup { Signup }

// No account has this id.
const imaginary_id = ""

// What a choice would lead to. `part` is none if the dancer would wait, and `brings_in` counts the
// others who would come off the waiting list. If the line is full, the choice would be refused.
pub data Outcome {
  key choice: Choice,
  part: Part?,
  place_in_line: Int?,
  brings_in: Int,
  is_line_full: Bool,
}

// What would happen if this dancer signed up with `choice`, or changed to it. It's none if they
// have chosen that already, or can't change to it.
pub fn outcome(signups: [Signup], limits: Limits, dancer_id: Str, choice: Choice) -> Outcome? {
  var trial: List<Signup> = signups
  if roster.position_of(signups, dancer_id) is some(own) {
    if signups[own].choice == choice { return none }
    if roster.obstacle_to_change(signups, own, choice) is not none { return none }
    roster.change_choice(edit trial, limits, own, choice)
  } else {
    roster.sign_up(edit trial, limits, dancer_id, choice)
  }

  at = roster.position_of(trial, dancer_id) else panic("they're on the list either way")
  Outcome {
    choice,
    part: trial[at].part,
    place_in_line: roster.place_in_line(trial, at),
    brings_in: others_in(trial, dancer_id) - others_in(signups, dancer_id),
    is_line_full: roster.is_line_too_long(trial, choice),
  }
}

pub fn room_for(signups: [Signup], limits: Limits) -> List<Choice> {
  Choice.all.filter(choice => outcome(signups, limits, imaginary_id, choice)?.part is not none)
}

fn others_in(signups: [Signup], dancer_id: Str) -> Int {
  signups.count(it => it.is_in() and it.dancer_id != dancer_id)
}

// What would let a waiting dancer in.
pub type Outlook =
  | sign_ups(count: Int, choices: List<Choice>)  // this many, each with any of these choices
  | withdrawal(choices: List<Choice>)  // no sign-up, but one such dancer giving up their place
  | long_wait

// Each waiting dancer's outlook, by their id.
pub fn outlooks(signups: [Signup], limits: Limits) -> Map<Text, Outlook> {
  trials = Choice.all.map(choice => Trial {
    choice,
    sign_ups_needed: try_sign_ups(signups, limits, choice),
    in_after_withdrawal: try_withdrawal(signups, limits, choice),
  })

  Map.of(
    signups.filter(it => it.is_waiting()),
    it => (copy it.dancer_id, outlook(trials, it.dancer_id)),
  )
}

// Who gets in when dancers who made one choice come or go.
data Trial { choice: Choice, sign_ups_needed: Map<Text, Int>, in_after_withdrawal: Set<Text> }

fn outlook(trials: [Trial], dancer_id: Str) -> Outlook {
  if trials.filter_map(it => it.sign_ups_needed.get(dancer_id)).min() is some(fewest) {
    best = trials.filter(it => it.sign_ups_needed.get(dancer_id) == fewest)
    return :sign_ups(fewest, best.map(it => it.choice))
  }

  choices = trials.filter(it => it.in_after_withdrawal.has(dancer_id)).map(it => it.choice)
  if choices.is_empty() { :long_wait } else { :withdrawal(choices) }
}

// Signs up imaginary dancers until one has to wait, and counts how many it took to get each real
// one in.
fn try_sign_ups(take trial: List<Signup>, limits: Limits, choice: Choice) -> Map<Text, Int> {
  var needed = Map<Text, Int>()
  real = trial.size
  for count in 1..=limits.size {
    roster.sign_up(edit trial, limits, imaginary_id, choice)
    if trial[trial.size - 1].is_waiting() { break }
    for entry in trial[..real] {
      if entry.is_in() { _ = needed.get_or_insert(entry.dancer_id, count) }
    }

    if needed.size == real { break }
  }

  needed
}

fn try_withdrawal(take trial: List<Signup>, limits: Limits, choice: Choice) -> Set<Text> {
  at = trial.find_where(it => it.is_in() and it.choice == choice) else return Set()
  roster.withdraw(edit trial, limits, at)
  Set.of(trial.filter(it => it.is_in()).map(it => copy it.dancer_id))
}
