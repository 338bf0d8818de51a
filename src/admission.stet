// Works out who is in, who is waiting, and which part each flexible dancer takes.
import ../share/parts { Part }
import ./limits { Limits }
import ./mix { Mix }
import ./promises {
  could_get_in, grew_within, has_no_repeats, is_in_order, is_most_even, keeps_turns,
  nobody_else_fits, only_admits,
}
import ./signup { Signup, admitted, dancing, imbalance, sides_add_up, waiting, waiting_from }

// Lets in everyone who fits, and then makes the class as even as it can be.
pub fn settle(edit signups: List<Signup>, limits: Limits) {
  claim only_admits(old signups, signups)
  claim if is_in_order(old signups) { is_in_order(signups) }
  claim if has_no_repeats(old signups) { keeps_turns(old signups, signups) }
  claim grew_within(old signups, signups, limits)
  claim nobody_else_fits(signups, limits)
  claim is_most_even(signups)

  // Nobody turns up to find that they've been given a part that they can't dance.
  claim every entry in signups {
    (entry.choice, entry.part) is not (:lead, some(:follow)) | (:follow, some(:lead))
  }

  proof sides_add_up(signups)
  admit_all(edit signups, limits)
  even_out(edit signups)
  proof sides_add_up(signups)
  prove every group: Mix { not could_get_in(group, signups, limits) } by {
    stays_out(group, signups, limits)
  }
}

// ## Who gets in

fn admit_all(edit signups: List<Signup>, limits: Limits) {
  claim is_fair_growth(old signups, signups, limits)
  claim cannot_grow(signups, limits)

  while admit_one(edit signups, limits) or admit_two(edit signups, limits) {
    invariant is_fair_growth(old signups, signups, limits)
  }
}

spec fn is_fair_growth(before: [Signup], after: [Signup], limits: Limits) -> Bool {
  (was, now) = (admitted(before), admitted(after))
  only_admits(before, after)
    and (is_in_order(after) or not is_in_order(before))
    and (now == was or (now.total() > was.total() and was.may_grow_to(now, limits)))
}

// The class may not grow to any mix that those who are waiting could make.
spec fn cannot_grow(signups: [Signup], limits: Limits) -> Bool {
  (inside, outside) = (admitted(signups), waiting(signups))
  every larger: Mix {
    if inside.leads <= larger.leads <= inside.leads + outside.leads
        and inside.follows <= larger.follows <= inside.follows + outside.follows
        and inside.flexible <= larger.flexible <= inside.flexible + outside.flexible
        and larger.total() > inside.total() {
      not inside.may_grow_to(larger, limits)
    }
  }
}

// `may_grow_to` allows every group that the promises say could get in.
proof fn stays_out(group: Mix, signups: [Signup], limits: Limits) {
  spec inside = admitted(signups)

  require cannot_grow(signups, limits) and imbalance(signups) == inside.least_imbalance()

  claim not could_get_in(group, signups, limits)

  if could_get_in(group, signups, limits) {
    larger = Mix {
      leads: inside.leads + group.leads,
      follows: inside.follows + group.follows,
      flexible: inside.flexible + group.flexible,
    }

    prove inside.may_grow_to(larger, limits)
  }
}

// Lets in the earliest dancer who fits. Returns false if there's none.
fn admit_one(edit signups: List<Signup>, limits: Limits) -> Bool {
  claim result or nobody_fits_alone(signups, limits)

  mix = admitted(signups)
  at = signups.find_where(it => it.is_waiting() and mix.may_grow_to(mix.plus(it.choice), limits))
    else return false
  admit(edit signups, at)
  true
}

spec fn nobody_fits_alone(signups: [Signup], limits: Limits) -> Bool {
  mix = admitted(signups)
  none_can_join(waiting(signups), mix, mix, limits)
}

// No dancer `outside` can be added to `group` to make a mix that the class may grow to.
spec fn none_can_join(outside: Mix, group: Mix, mix: Mix, limits: Limits) -> Bool {
  group.total() >= limits.size
    or ((outside.leads == 0 or not mix.may_grow_to(group.plus(:lead), limits))
      and (outside.follows == 0 or not mix.may_grow_to(group.plus(:follow), limits))
      and (outside.flexible == 0 or not mix.may_grow_to(group.plus(:either), limits)))
}

// An even class that allows no imbalance can only grow by two. This lets in whoever has waited
// longest, with the earliest dancer who fits beside them. Returns false if there's none.
fn admit_two(edit signups: List<Signup>, limits: Limits) -> Bool {
  // There's no need to try three or more.
  claim if not result and nobody_fits_alone(signups, limits) { cannot_grow(signups, limits) }

  mix = admitted(signups)
  first = signups.find_where(it => it.is_waiting()) else return false
  proof waiting_from(signups, first)
  with_first = mix.plus(signups[first].choice)
  skipped = signups[first + 1..].find_where(it => {
    it.is_waiting() and mix.may_grow_to(with_first.plus(it.choice), limits)
  }) else {
    prove none_can_join(waiting(signups[first + 1..]), with_first, mix, limits)
    return false
  }

  admit(edit signups, first)
  admit(edit signups, first + 1 + skipped)
  true
}

fn admit(edit signups: List<Signup>, at: Int) {
  part: Part = match signups[at].choice {
    :lead => :lead
    :follow => :follow
    :either => scarcer_part(signups)
  }

  signups[at] = Signup { ..signups[at], part }
}

// ## Who dances which part

fn even_out(edit signups: List<Signup>) {
  claim only_parts_differ(old signups, signups)
  claim imbalance(signups) == admitted(signups).least_imbalance()

  while reassign_one(edit signups) {
    invariant only_parts_differ(old signups, signups)
  }

  proof sides_add_up(signups)
}

spec fn only_parts_differ(before: [Signup], after: [Signup]) -> Bool {
  only_admits(before, after)
    and only_admits(after, before)
    and admitted(after) == admitted(before)
    and waiting(after) == waiting(before)
}

// Moves the latest flexible dancer on the larger side to the smaller. Returns false if there's
// none, or if that wouldn't make the class more even.
fn reassign_one(edit signups: List<Signup>) -> Bool {
  if imbalance(signups) < 2 { return false }
  part = scarcer_part(signups)
  at = signups.find_last_where(it => it.choice == :either and it.part == part.other())
    else return false
  signups[at] = Signup { ..signups[at], part }
  true
}

fn scarcer_part(signups: [Signup]) -> Part {
  if dancing(signups, :lead) > dancing(signups, :follow) { :follow } else { :lead }
}
