// What the app promises about an action on a class, or on one week of a course. Like promises.stet,
// which is about its list alone, this is only for claims and `State.rules`.
import ../share/parts { Choice }
import ./dance_class { Class }
import ./promises { has_no_repeats, is_in_order, is_settled, keeps_others, only_admits }
import ./signup { Signup, headcount }
import ./state { State }

// ## How a class stands

pub fn is_open(class: Class, now: Moment) -> Bool { not class.is_canceled and now < class.starts }

pub spec fn is_open_to(class: Class, dancer_id: Str, now: Moment) -> Bool {
  is_open(class, now) and class.teacher_id != dancer_id
}

pub spec fn is_on(class: Class, dancer_id: Str) -> Bool {
  class.signups.any(it => it.dancer_id == dancer_id)
}

pub spec fn choice_on(class: Class, dancer_id: Str) -> Choice? {
  class.signups.first_where(it => it.dancer_id == dancer_id)?.choice
}

// ## What an action does

// Only the list has changed, and nobody on it has lost a place or a turn, apart from one dancer.
spec fn costs_others_nothing(was: Class, class: Class, dancer_id: Str) -> Bool {
  identical(class, Class { ..was, signups: class.signups })
    and keeps_others(was.signups, class.signups, dancer_id)
    and promises.adds_no_others(was.signups, class.signups, dancer_id)
    and is_fair_list(was, class)
}

// The list has changed only as any list may. One that was already wrong is excused.
spec fn is_fair_list(was: Class, class: Class) -> Bool {
  (before, after, limits) = (was.signups, class.signups, class.details.limits)
  promises.grew_within(before, after, limits)
    and is_settled(after, limits)
    and (headcount(after) <= limits.size or headcount(before) > was.details.limits.size)
    and (is_in_order(after) or not is_in_order(before))
    and (not has_no_repeats(before)
      or (has_no_repeats(after)
        and promises.keeps_turns(before, after)
        and promises.sends_nobody_back(before, after)
        and promises.only_flexible_change_part(before, after)
        and promises.refilled_within(before, after, limits)))
}

// The dancer, who wasn't listed, is now at the end of the list with this choice.
pub spec fn has_joined(was: Class, class: Class, dancer_id: Text, choice: Choice) -> Bool {
  not is_on(was, dancer_id)
    and only_admits(was.signups + [Signup { dancer_id, choice }], class.signups)
    and costs_others_nothing(was, class, dancer_id)
}

// Just this dancer has come off the list. One that had them twice is excused for keeping one.
pub spec fn has_left(was: Class, class: Class, dancer_id: Str) -> Bool {
  promises.removes_only(was.signups, class.signups, dancer_id)
    and (not is_on(class, dancer_id) or not has_no_repeats(was.signups))
    and costs_others_nothing(was, class, dancer_id)
}

pub spec fn has_chosen(was: Class, class: Class, dancer_id: Str, choice: Choice) -> Bool {
  class.signups.any(it => it.dancer_id == dancer_id and it.choice == choice)
    and costs_others_nothing(was, class, dancer_id)
}

// Its details have changed, which may have let dancers in, but has cost nobody anything.
pub spec fn is_revised(was: Class, class: Class) -> Bool {
  identical(was, Class { ..class, details: was.details, starts: was.starts, signups: was.signups })
    and only_admits(was.signups, class.signups)
    and is_fair_list(was, class)
}

// Each class that an action `applies` to has changed as it should, and no other has changed at all.
pub spec fn changes_just(
  before: State,
  after: State,
  applies: fn(Class) -> Bool,
  is_right: fn(Class, Class) -> Bool,
) -> Bool {
  every id: Text {
    if before.classes.row(id) is some(was) and applies(was) {
      after.classes.row(id) is some(class) and is_right(was, class)
    } else {
      identical(after.classes.row(id), before.classes.row(id))
    }
  }
}
