// The four things that can happen to a class's list. All but a switch of part end by settling it.
import ../share/parts { Choice, Part }
import ./admission
import ./limits { Limits }
import ./promises {
  grew_within, has_no_repeats, is_in_order, is_settled, keeps_others, keeps_turns, only_admits,
  only_flexible_change_part, refilled_within, sends_nobody_back,
}
import ./signup { Signup, dancing, headcount }

pub fn position_of(signups: [Signup], dancer_id: Str) -> Size? {
  signups.find_where(it => it.dancer_id == dancer_id)
}

// Where a dancer stands among those who wait with the same choice, from 1. It's none once they're
// in.
pub fn place_in_line(signups: [Signup], at: Size) -> Int? {
  if signups[at].is_in() { return none }
  signups[..at].count(it => it.is_waiting() and it.choice == signups[at].choice) + 1
}

const longest_line = 50

// Each line has its own limit, so that a crowd of leads can't keep out the follows that they need.
pub fn is_line_too_long(signups: [Signup], choice: Choice) -> Bool {
  line_length(signups, choice) > longest_line
}

fn line_length(signups: [Signup], choice: Choice) -> Int {
  signups.count(it => it.is_waiting() and it.choice == choice)
}

pub fn sign_up(edit signups: List<Signup>, limits: Limits, dancer_id: Str, choice: Choice) {
  claim only_admits(old signups + [Signup { dancer_id, choice }], signups)
  claim grew_within(old signups, signups, limits)
  claim if is_in_order(old signups) { is_in_order(signups) }
  claim if has_no_repeats(signups) { keeps_turns(old signups, signups) }
  claim is_settled(signups, limits)
  claim line_length(signups, choice) <= line_length(old signups, choice) + 1

  signups.push(Signup { dancer_id, choice })
  spec unsettled = signups
  admission.settle(edit signups, limits)
  proof admitting_shortens_lines(unsettled, signups, choice)
}

proof fn admitting_shortens_lines(before: [Signup], after: [Signup], choice: Choice) {
  require only_admits(before, after)

  claim line_length(after, choice) <= line_length(before, choice)

  if after.size > 0 {
    admitting_shortens_lines(before[..after.size - 1], after[..after.size - 1], choice)
  }
}

pub fn withdraw(edit signups: List<Signup>, limits: Limits, at: Size) {
  require at < signups.size
  spec remaining = (old signups)[..at] + (old signups)[at + 1..]
  claim only_admits(remaining, signups) and grew_within(remaining, signups, limits)
  claim if has_no_repeats(old signups) { refilled_within(old signups, signups, limits) }
  claim if is_in_order(old signups) { is_in_order(signups) }
  claim if has_no_repeats(old signups) { keeps_turns(old signups, signups) }
  claim if has_no_repeats(old signups) { sends_nobody_back(old signups, signups) }
  claim if has_no_repeats(old signups) { only_flexible_change_part(old signups, signups) }
  claim if has_no_repeats(old signups) {
    has_no_repeats(signups) and signups.all(it => it.dancer_id != (old signups)[at].dancer_id)
  }

  claim is_settled(signups, limits)

  // However lopsided this leaves the class, it costs nobody else their place.
  claim keeps_others(old signups, signups, (old signups)[at].dancer_id)

  _ = signups.remove(at)
  admission.settle(edit signups, limits)
  proof if has_no_repeats(old signups) {
    promises.the_rest_stay(old signups, at, signups, limits)
    promises.leaving_is_harmless(old signups, at, signups)
  }
}

// Why a dancer can't change what they chose and keep their place.
pub type Obstacle = dancing_other_part | earlier_dancer_waits

pub fn obstacle_to_change(signups: [Signup], at: Size, choice: Choice) -> Obstacle? {
  part = try signups[at].part
  if not choice.allows(part) { return :dancing_other_part }
  if signups[..at].any(it => it.is_waiting() and it.choice == choice) {
    return :earlier_dancer_waits
  }

  none
}

// A dancer who is in keeps their place. One who is waiting goes to the back of the new line.
pub fn change_choice(edit signups: List<Signup>, limits: Limits, at: Size, choice: Choice) {
  require at < signups.size and obstacle_to_change(signups, at, choice) is none
  spec before = old signups
  spec changed = Signup { ..before[at], choice }
  claim if changed.is_in() {
    only_admits(before.with_item_at(at, changed), signups)
  } else {
    only_admits(before[..at] + before[at + 1..] + [changed], signups)
  }

  claim keeps_others(before, signups, changed.dancer_id)
  claim signups.any(it => it.dancer_id == changed.dancer_id and it.choice == choice)
  claim grew_within(before, signups, limits)
  claim if is_in_order(before) { is_in_order(signups) }
  claim if has_no_repeats(before) {
    has_no_repeats(signups) and sends_nobody_back(before, signups)
  }

  claim if has_no_repeats(before) and choice != before[at].choice { keeps_turns(before, signups) }
  claim if has_no_repeats(before) { only_flexible_change_part(before, signups) }
  claim is_settled(signups, limits)

  entry = Signup { ..signups[at], choice }
  if entry.is_in() {
    signups[at] = entry
  } else {
    _ = signups.remove(at)
    signups.push(entry)
  }

  prove every part: Part { dancing(signups, part) == dancing(before, part) }
  prove if has_no_repeats(before) and choice != before[at].choice { keeps_turns(before, signups) }
  prove if has_no_repeats(before) { only_flexible_change_part(before, signups) }
  prove if has_no_repeats(before) {
    has_no_repeats(signups) and sends_nobody_back(before, signups)
  }

  spec unsettled = signups
  admission.settle(edit signups, limits)
  proof promises.admitting_is_harmless(before, unsettled, signups)
}

// How a flexible dancer gets the other part. `trade` has the position of the one who takes theirs.
pub type Switch = alone | trade(Size)

// It's none if there's no way. A class has to stay as even as it can be, so nobody crosses alone if
// that widens the gap, even within the imbalance limit.
pub fn way_to_switch(signups: [Signup], to: Part) -> Switch? {
  if dancing(signups, to.other()) > dancing(signups, to) { return :alone }
  :trade(try signups.find_last_where(it => it.flexible_part() == to))
}

// The same dancers are in afterward, and the gap is no wider, so there's nothing to settle.
pub fn switch_part(edit signups: List<Signup>, at: Size, to: Part) {
  require at < signups.size and signups[at].flexible_part() == to.other()
  require way_to_switch(signups, to) is not none
  spec before = old signups
  claim promises.has_switched(before, signups, at, to)
  claim promises.is_harmless_switch(before, signups, before[at].dancer_id)
  claim headcount(signups) == headcount(before)
  claim every limits: Limits { promises.stays_settled(before, signups, limits) }
  claim if has_no_repeats(before) { keeps_turns(before, signups) }
  claim if has_no_repeats(before) { only_flexible_change_part(before, signups) }

  if way_to_switch(signups, to) is some(:trade(partner)) {
    signups[partner] = Signup { ..signups[partner], part: to.other() }
  }

  signups[at] = Signup { ..signups[at], part: to }
  prove every limits: Limits { promises.stays_settled(before, signups, limits) } by {
    promises.parts_dont_unsettle(before, signups, limits)
  }
}
