// The rules about saved classes. `State.rules` and `State.invariants` apply them to every change.
import server/saved_state { Tx }
import ./class_promises { is_open }
import ./dance_class { Class }
import ./promises { has_no_repeats, is_in_order }
import ./roles { Role }
import ./signup { headcount }
import ./state { State }

// ## Who may make a change, and when

pub fn posted_by_teachers(before: State, after: State, tx: Tx) -> Bool {
  after.classes.all_new_values(
    before.classes,
    class => class.teacher_id,
    id => id == tx.user_id and tx.role >= Role.teacher.rank(),
  )
}

pub fn edited_by_teachers(before: State, after: State, tx: Tx) -> Bool {
  all_edits(before, after, (was, class) => {
    is_in_charge(tx, was.teacher_id) or Class { ..class, signups: was.signups } == was
  })
}

pub fn only_while_open(before: State, after: State, tx: Tx) -> Bool {
  after.classes.all_old_rows(before.classes, was => is_open(was, tx.now))
}

pub fn places_are_kept(before: State, after: State, tx: Tx) -> Bool {
  all_edits(before, after, (was, class) => {
    is_in_charge(tx, was.teacher_id)
      or promises.keeps_others(was.signups, class.signups, tx.user_id)
  })
}

pub fn choices_are_own(before: State, after: State, tx: Tx) -> Bool {
  all_edits(before, after, (was, class) => {
    promises.adds_no_others(was.signups, class.signups, tx.user_id)
  })
}

pub fn is_in_charge(tx: Tx, teacher_id: Str) -> Bool {
  tx.role >= Role.admin.rank() or (tx.role >= Role.teacher.rank() and teacher_id == tx.user_id)
}

// ## What nobody may do
// A proof starts from any list at all, so some of these excuse one that was already wrong. None is,
// since a class begins empty, and a new release tests the ones that it finds.

pub fn nobody_is_sent_back(before: State, after: State) -> Bool {
  all_edits(before, after, (was, class) => {
    promises.sends_nobody_back(was.signups, class.signups) or not has_no_repeats(was.signups)
  })
}

pub fn fixed_parts_are_kept(before: State, after: State) -> Bool {
  all_edits(before, after, (was, class) => {
    promises.only_flexible_change_part(was.signups, class.signups)
      or not has_no_repeats(was.signups)
  })
}

pub fn nobody_jumps_the_line(before: State, after: State) -> Bool {
  all_edits(before, after, (was, class) => {
    promises.keeps_turns(was.signups, class.signups) or not has_no_repeats(was.signups)
  })
}

pub fn grow_within_limits(before: State, after: State) -> Bool {
  all_edits(before, after, (was, class) => {
    promises.grew_within(was.signups, class.signups, class.details.limits)
  })
}

pub fn refill_within_limits(before: State, after: State) -> Bool {
  all_edits(before, after, (was, class) => {
    promises.refilled_within(was.signups, class.signups, class.details.limits)
      or not has_no_repeats(was.signups)
  })
}

pub fn stay_within_size(before: State, after: State) -> Bool {
  all_keep(before, after, class => headcount(class.signups) <= class.details.limits.size)
}

pub fn stay_in_order(before: State, after: State) -> Bool {
  all_keep(before, after, class => is_in_order(class.signups))
}

pub fn list_nobody_twice(before: State, after: State) -> Bool {
  all_keep(before, after, class => has_no_repeats(class.signups))
}

pub fn leave_nobody_out(before: State, after: State) -> Bool {
  all_keep(
    before,
    after,
    class => promises.no_small_group_fits(class.signups, class.details.limits),
  )
}

pub fn stay_most_even(before: State, after: State) -> Bool {
  all_keep(before, after, class => promises.is_most_even(class.signups))
}

fn all_keep(before: State, after: State, is_right: pure fn(Class) -> Bool) -> Bool {
  all_edits(before, after, (was, class) => is_right(class) or not is_right(was))
}

// Tests each class that has changed, as it was and as it is. One that's added counts as having been
// empty, and one that's removed as having been emptied.
fn all_edits(before: State, after: State, is_fair: pure fn(Class, Class) -> Bool) -> Bool {
  after.classes.all_changes(
    before.classes,
    (_, old_class, new_class) => match (old_class, new_class) {
      (some(was), some(class)) => is_fair(was, class)
      (none, some(class)) => is_fair(Class { ..class, signups: [] }, class)
      (some(was), none) => is_fair(was, Class { ..was, is_canceled: true, signups: [] })
      (none, none) => true
    },
  )
}
