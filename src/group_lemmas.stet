// Why it's enough to look for one or two waiting dancers who fit. None of this is compiled.
import ./limits { Limits }
import ./mix { Mix }
import ./promises { could_get_in, is_most_even }
import ./signup { Signup, admitted, imbalance, sides_add_up, waiting }

// If any group could get in, then so could one dancer, or two.
pub spec fn has_small_stand_in(group: Mix, signups: [Signup], limits: Limits) -> Bool {
  not is_most_even(signups)
    or not could_get_in(group, signups, limits)
    or any small: Mix { small.total() <= 2 and could_get_in(small, signups, limits) }
}

pub proof fn two_are_enough(group: Mix, signups: [Signup], limits: Limits) {
  claim has_small_stand_in(group, signups, limits)

  in_numbers(group, signups, limits)
  in_numbers(Mix { leads: 1 }, signups, limits)
  in_numbers(Mix { follows: 1 }, signups, limits)
  in_numbers(Mix { flexible: 1 }, signups, limits)
  in_numbers(Mix { leads: 2 }, signups, limits)
  in_numbers(Mix { follows: 2 }, signups, limits)
  in_numbers(Mix { flexible: 2 }, signups, limits)
  in_numbers(Mix { leads: 1, follows: 1 }, signups, limits)
  in_numbers(Mix { leads: 1, flexible: 1 }, signups, limits)
  in_numbers(Mix { follows: 1, flexible: 1 }, signups, limits)
}

// Whether a group could get in, with no search for how to share out the flexible dancers.
pub proof fn in_numbers(group: Mix, signups: [Signup], limits: Limits) {
  spec inside = admitted(signups)
  spec outside = waiting(signups)
  spec extra_leads = inside.leads + group.leads - inside.follows - group.follows
  spec gap =
    max(extra_leads.abs() - inside.flexible - group.flexible, (inside.total() + group.total()) % 2)
  claim could_get_in(group, signups, limits)
    == (group.leads <= outside.leads
      and group.follows <= outside.follows
      and group.flexible <= outside.flexible
      and 0 < group.total() <= limits.size - inside.total()
      and gap <= max(limits.max_imbalance, imbalance(signups) - group.total()))

  sides_add_up(signups)
}
