// What the app promises about a class's list. The claims and `State.rules` are written in these
// words. The code that changes a list never calls them, so that one slip can't change both.
import ../share/parts { Part }
import ./limits { Limits }
import ./mix { Mix }
import ./signup { Signup, admitted, dancing, headcount, imbalance, waiting }

// Among dancers who chose the same part, nobody is in while an earlier sign-up waits.
pub fn is_in_order(signups: [Signup]) -> Bool {
  every later in 0..signups.size {
    every earlier in 0..later {
      signups[earlier].is_in()
        or signups[later].is_waiting()
        or signups[earlier].choice != signups[later].choice
    }
  }
}

pub fn has_no_repeats(signups: [Signup]) -> Bool {
  every later in 0..signups.size {
    every earlier in 0..later { signups[earlier].dancer_id != signups[later].dancer_id }
  }
}

// Apart from one dancer, everyone is still listed with the choice that they made, and is in if they
// were.
pub fn keeps_others(before: [Signup], after: [Signup], dancer_id: Str) -> Bool {
  before.all(was => {
    was.dancer_id == dancer_id
      or after.any(now => is_same_signup(was, now) and (now.is_in() or was.is_waiting()))
  })
}

// Apart from one dancer, nobody is listed with a choice that they hadn't already made.
pub fn adds_no_others(before: [Signup], after: [Signup], dancer_id: Str) -> Bool {
  after.all(now => now.dancer_id == dancer_id or before.any(was => is_same_signup(was, now)))
}

fn is_same_signup(a: Signup, b: Signup) -> Bool {
  a.dancer_id == b.dancer_id and a.choice == b.choice
}

pub fn sends_nobody_back(before: [Signup], after: [Signup]) -> Bool {
  before.all(was => {
    after.all(now => now.is_in() or was.is_waiting() or now.dancer_id != was.dancer_id)
  })
}

// Whoever was in and now has another part has chosen either.
pub fn only_flexible_change_part(before: [Signup], after: [Signup]) -> Bool {
  before.all(was => {
    after.all(now => {
      now.dancer_id != was.dancer_id
        or was.is_waiting()
        or now.part == was.part
        or now.choice == :either
    })
  })
}

// Nobody has moved up past anyone else, and whoever has joined a line is behind all the rest.
pub fn keeps_turns(before: [Signup], after: [Signup]) -> Bool {
  turns = after.map(entry => turn_of(entry, before))
  every at in 1..turns.size { turns[at - 1] <= turns[at] }
}

// Where a dancer stood on the earlier list. One who is new, or who was waiting in another line,
// stood behind its end.
fn turn_of(entry: Signup, before: [Signup]) -> Size {
  before.find_where(was => {
    was.dancer_id == entry.dancer_id and (was.is_in() or was.choice == entry.choice)
  }) else before.size
}

// If anyone has been let in, the class is within its size. It's within its imbalance limit too, or
// else each newcomer has narrowed the gap.
pub fn grew_within(before: [Signup], after: [Signup], limits: Limits) -> Bool {
  newcomers = headcount(after) - headcount(before)
  newcomers <= 0
    or (headcount(after) <= limits.size
      and imbalance(after) <= max(limits.max_imbalance, imbalance(before) - newcomers))
}

// If anyone has left, the class has grown within its limits from those who stayed. Its headcount
// alone wouldn't show that one dancer had taken another's place.
pub fn refilled_within(before: [Signup], after: [Signup], limits: Limits) -> Bool {
  before.all(was => is_listed(was, after))
    or grew_within(before.filter(was => is_listed(was, after)), after, limits)
}

fn is_listed(entry: Signup, signups: [Signup]) -> Bool {
  signups.any(it => it.dancer_id == entry.dancer_id)
}

// The same dancers are listed in the same order with the same choices, and all who were in still
// are.
pub spec fn only_admits(before: [Signup], after: [Signup]) -> Bool {
  after.size == before.size and every at in 0..before.size {
    after[at].dancer_id == before[at].dancer_id
      and after[at].choice == before[at].choice
      and (after[at].is_in() or before[at].is_waiting())
  }
}

// This dancer's sign-up has gone, and the rest are as `only_admits` says.
pub spec fn removes_only(before: [Signup], after: [Signup], dancer_id: Str) -> Bool {
  before.find_where(it => it.dancer_id == dancer_id) is some(at)
    and only_admits(before[..at] + before[at + 1..], after)
}

// Nobody has got in, lost a place or a turn, or has another choice, and the gap is no wider. Apart
// from one dancer, at most one has another part.
pub spec fn is_harmless_switch(before: [Signup], after: [Signup], dancer_id: Str) -> Bool {
  only_admits(before, after)
    and only_admits(after, before)
    and imbalance(after) <= imbalance(before)
    and any partner: Int {
      every at in 0..before.size {
        at == partner or before[at].dancer_id == dancer_id or after[at] == before[at]
      }
    }
}

// The dancer at `own` has crossed to this part. Unless that leaves the gap no wider by itself, the
// last flexible dancer who had the part has taken theirs. Everyone else is as they were.
pub spec fn has_switched(before: [Signup], after: [Signup], own: Int, to: Part) -> Bool {
  after.size == before.size and every at in 0..before.size {
    is_partner = not may_cross_alone(before, to)
      and is_flexible_as(before[at], to)
      and every later in at + 1..before.size { not is_flexible_as(before[later], to) }
    part = if at == own {
      some(to)
    } else if is_partner {
      before[own].part
    } else {
      before[at].part
    }

    after[at].part == part
  }
}

// A list that was as even as can be still is, and one that left nobody out still doesn't.
pub spec fn stays_settled(before: [Signup], after: [Signup], limits: Limits) -> Bool {
  (is_most_even(after) or not is_most_even(before))
    and (no_small_group_fits(after, limits) or not no_small_group_fits(before, limits))
}

// This dancer chose either and is in, and has the part already, may cross alone or can trade.
pub spec fn may_switch(signups: [Signup], dancer_id: Str, to: Part) -> Bool {
  signups.first_where(it => it.dancer_id == dancer_id) is some(own)
    and own.choice == :either
    and own.is_in()
    and (may_cross_alone(signups, to) or signups.any(it => is_flexible_as(it, to)))
}

spec fn may_cross_alone(signups: [Signup], to: Part) -> Bool {
  joining = dancing(signups, to) + 1
  (joining - (headcount(signups) - joining)).abs() <= imbalance(signups)
}

spec fn is_flexible_as(entry: Signup, part: Part) -> Bool {
  entry.choice == :either and entry.part == part
}

// No group of the dancers who are waiting could be let in, however large or small.
pub spec fn nobody_else_fits(signups: [Signup], limits: Limits) -> Bool {
  every group: Mix { not could_get_in(group, signups, limits) }
}

// `nobody_else_fits`, in a form that's quick enough to check at every change.
pub fn no_small_group_fits(signups: [Signup], limits: Limits) -> Bool {
  claim if is_most_even(signups) { result == nobody_else_fits(signups, limits) }
  claim result == every group: Mix {
    group.leads + group.follows + group.flexible > 2 or not could_get_in(group, signups, limits)
  }

  every leads in 0..=2 {
    every follows in 0..=2 - leads {
      every flexible in 0..=2 - leads - follows {
        not could_get_in(Mix { leads, follows, flexible }, signups, limits)
      }
    }
  }
}

// Such a group is waiting, there are places for them, and the flexible dancers could be shared out
// so that the class is within its imbalance limit, or else each newcomer narrows the gap.
pub fn could_get_in(group: Mix, signups: [Signup], limits: Limits) -> Bool {
  (inside, outside) = (admitted(signups), waiting(signups))
  newcomers = group.leads + group.follows + group.flexible
  group.leads <= outside.leads
    and group.follows <= outside.follows
    and group.flexible <= outside.flexible
    and 0 < newcomers <= limits.size - headcount(signups)
    and narrowest_gap(
      inside.leads + group.leads,
      inside.follows + group.follows,
      inside.flexible + group.flexible,
    ) <= max(limits.max_imbalance, imbalance(signups) - newcomers)
}

// No other way to share out the flexible dancers would be more even.
pub fn is_most_even(signups: [Signup]) -> Bool {
  Mix { leads, follows, flexible } = admitted(signups)
  imbalance(signups) == narrowest_gap(leads, follows, flexible)
}

// Tries every way to share out the flexible dancers.
fn narrowest_gap(leads: Int, follows: Int, flexible: Int) -> Int {
  require leads >= 0 and follows >= 0 and flexible >= 0
  spec odd_one = (leads + follows + flexible) % 2
  claim result == max((leads - follows).abs() - flexible, odd_one)
  claim every leading in 0..=flexible {
    result <= ((leads + leading) - (follows + flexible - leading)).abs()
  }

  var least = (leads - (follows + flexible)).abs()
  for leading in 1..=flexible {
    invariant least == max(
      max(leads - follows - flexible, follows + flexible - leads - 2 * (leading - 1)),
      odd_one,
    )

    least = min(least, ((leads + leading) - (follows + flexible - leading)).abs())
  }

  least
}

pub spec fn is_settled(signups: [Signup], limits: Limits) -> Bool {
  nobody_else_fits(signups, limits) and is_most_even(signups)
}

// The brief's promise, from a waiting dancer's side. It follows from the rules on saved lists:
// while they still wait, whoever is in for their part was already listed ahead of them.
pub proof fn nobody_is_overtaken(before: [Signup], after: [Signup], waits: Int, other: Int) {
  require keeps_turns(before, after) and is_in_order(after) and has_no_repeats(after)
  require 0 <= waits < after.size and after[waits].is_waiting()
  require 0 <= other < after.size and after[other].is_in()
  require after[other].choice == after[waits].choice

  claim every stood in 0..before.size {
    if before[stood] == after[waits] {
      any ahead in 0..stood { before[ahead].dancer_id == after[other].dancer_id }
    }
  }
}

// Letting dancers in changes nobody's turn, lists nobody twice, sends nobody back and changes the
// parts of only flexible dancers.
pub proof fn admitting_is_harmless(before: [Signup], unsettled: [Signup], after: [Signup]) {
  require only_admits(unsettled, after)

  claim if keeps_turns(before, unsettled) { keeps_turns(before, after) }
  claim if has_no_repeats(unsettled) { has_no_repeats(after) }
  claim if sends_nobody_back(before, unsettled) { sends_nobody_back(before, after) }
  claim if only_flexible_change_part(before, unsettled) { only_flexible_change_part(before, after) }

  // A turn goes by a dancer's id and choice, and admitting changes neither.
  prove every at in 0..after.size { turn_of(after[at], before) == turn_of(unsettled[at], before) }
}

// When one dancer leaves, those who are still listed are the rest.
pub proof fn the_rest_stay(before: [Signup], at: Size, after: [Signup], limits: Limits) {
  require at < before.size and has_no_repeats(before)

  spec rest = before[..at] + before[at + 1..]

  require only_admits(rest, after) and grew_within(rest, after, limits)

  claim refilled_within(before, after, limits)

  all_but_one_listed(before, at, after)
}

proof fn all_but_one_listed(before: [Signup], at: Size, after: [Signup]) {
  require every i in 0..before.size { is_listed(before[i], after) == (i != at) }

  spec listed = before.filter(was => is_listed(was, after))
  claim if at < before.size { listed == before[..at] + before[at + 1..] } else { listed == before }

  if before.size > 0 { all_but_one_listed(before[..before.size - 1], at, after) }
}

// When one dancer leaves, the rest keep their turns and their places, and leads and follows
// keep their parts. Only the rest are listed, once each.
pub proof fn leaving_is_harmless(before: [Signup], at: Size, after: [Signup]) {
  require at < before.size and has_no_repeats(before)
  require only_admits(before[..at] + before[at + 1..], after)

  claim keeps_turns(before, after) and sends_nobody_back(before, after)
  claim only_flexible_change_part(before, after)
  claim has_no_repeats(after) and after.all(it => it.dancer_id != before[at].dancer_id)
}

// Who could get in depends on what dancers chose and on the gap, and not on who has which part.
pub proof fn parts_dont_unsettle(before: [Signup], after: [Signup], limits: Limits) {
  require admitted(after) == admitted(before) and waiting(after) == waiting(before)
  require headcount(after) == headcount(before) and imbalance(after) <= imbalance(before)

  claim stays_settled(before, after, limits)

  signup.sides_add_up(after)
}
