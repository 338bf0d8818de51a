// What a dancer does about their own place in a class.
import calls { Seen }
import server/backend { Tx, User }
import ../share/parts { Choice, Part }
import ../share/standing { Standing }
import ./access
import ./class_promises { choice_on, has_chosen, has_joined, has_left, is_on, is_open_to }
import ./dance_class { Class, Schedule }
import ./forecast { Outcome }
import ./kept_updates
import ./promises { has_switched, is_harmless_switch, keeps_others, may_switch, only_admits }
import ./roster
import ./signup { Signup, imbalance }
import ./state { State, list_of }
import ./telling
import ./update_rules { has_no_part_change, reach_everyone }
import ./weeks

export mutation sign_up(
  user: User,
  edit db: State,
  edit tx: Tx,
  id: Text,
  seen: Seen<Schedule>,
  choice: Choice,
) {
  spec before = list_of(old db, id)
  claim if succeeds {
    only_admits(before + [Signup { dancer_id: user.id, choice }], list_of(db, id))
  }

  // A server that refused everyone would keep every rule in `State`.
  claim if (old db).classes.row(id) is some(was)
      and is_open_to(was, user.id, (old tx).now)
      and was.course_id is none
      and seen.value == was.schedule()
      and before.all(it => it.dancer_id != user.id)
      and before.count(it => it.is_waiting() and it.choice == choice) < 50 {
    succeeds
  }

  var class = access.class_to_dance(db, user, id, tx.now)
  weeks.check_single(class, "Sign up for the whole course, and not for one week.")
  join(edit class, user.id, seen, choice)
  telling.save_and_tell(edit db, edit tx, id, class)
}

// Adds a dancer to the end of one list, or refuses.
pub fn join(edit class: Class, dancer_id: Str, seen: Seen<Schedule>, choice: Choice) {
  claim if succeeds { has_joined(old class, class, dancer_id, choice) }
  claim if not is_on(old class, dancer_id)
      and seen.value == (old class).schedule()
      and (old class).signups.count(it => it.is_waiting() and it.choice == choice) < 50 {
    succeeds
  }

  if roster.position_of(class.signups, dancer_id) is not none {
    fail calls.invalid("You've already signed up for this class.")
  }

  seen.check_unchanged(
    class.schedule(),
    "This class has just been moved. Check its time and place.",
  )
  roster.sign_up(edit class.signups, class.details.limits, dancer_id, choice)
  check_line(class.signups, choice)
}

// In a week of a course, this is "I can't come".
export mutation withdraw(user: User, edit db: State, edit tx: Tx, id: Text, seen: Seen<Standing>) {
  spec before = list_of(old db, id)

  // It takes off just this dancer, changes no other week, and costs nobody else a place or a turn.
  claim db.classes.differs_only_at((old db).classes, id)
  claim if succeeds {
    (old db).classes.row(id) is some(was)
      and db.classes.row(id) is some(saved)
      and has_left(was, saved, user.id)
  }

  claim if (old db).classes.row(id) is some(was)
      and is_open_to(was, user.id, (old tx).now)
      and before.first_where(it => it.dancer_id == user.id)?.standing() == seen.value {
    succeeds
  }

  var class = access.class_to_dance(db, user, id, tx.now)
  give_up(edit class, user.id, seen) catch e { fail weeks.refused_by(class, e) }
  telling.save_and_tell(edit db, edit tx, id, class)
}

// `seen` keeps someone who thinks that they're still waiting from giving up a place.
pub fn give_up(edit class: Class, dancer_id: Str, seen: Seen<Standing>) {
  claim if succeeds { has_left(old class, class, dancer_id) }
  claim succeeds
    == ((old class).signups.first_where(it => it.dancer_id == dancer_id)?.standing() == seen.value)

  at = own_position(class.signups, dancer_id)
  seen.check_unchanged(
    class.signups[at].standing(),
    "Your place has just changed. Take a look first.",
  )
  roster.withdraw(edit class.signups, class.details.limits, at)
}

// A dancer's place in line before a change of choice and after it. None means that they're in.
pub data PlacesInLine { before: Int? = none, after: Int? = none }

export mutation change_choice(
  user: User,
  edit db: State,
  edit tx: Tx,
  id: Text,
  seen: Seen<PlacesInLine>,
  choice: Choice,
) {
  // `State.rules` doesn't hold an admin to this, since they may remove dancers.
  claim if succeeds { keeps_others(list_of(old db, id), list_of(db, id), user.id) }
  claim if succeeds {
    list_of(db, id).any(it => it.dancer_id == user.id and it.choice == choice)
  }

  var class = access.class_to_dance(db, user, id, tx.now)
  weeks.check_single(class, "Change your choice for the whole course, and not for one week.")
  if class.signups[own_position(class.signups, user.id)].choice == choice { return }
  choose_again(edit class, user.id, seen, choice)
  telling.save_and_tell(edit db, edit tx, id, class)
}

// A place in line can't be had back, so this refuses unless it turns out as the dancer was shown.
pub fn choose_again(edit class: Class, dancer_id: Str, seen: Seen<PlacesInLine>, choice: Choice) {
  proved require choice_on(class, dancer_id) != choice

  claim if succeeds { has_chosen(old class, class, dancer_id, choice) }

  at = own_position(class.signups, dancer_id)
  check_change(class, at, choice)
  before = roster.place_in_line(class.signups, at)
  roster.change_choice(edit class.signups, class.details.limits, at, choice)
  after = roster.place_in_line(class.signups, own_position(class.signups, dancer_id))
  seen.check_unchanged(
    PlacesInLine { before, after },
    "The list has just changed. Take a look first.",
  )
  check_line(class.signups, choice)
}

// What signing up with a choice, or changing to it, would lead to. It fails as that would.
pub fn try_out(class: Class, dancer_id: Str, choice: Choice) -> Outcome {
  if roster.position_of(class.signups, dancer_id) is some(at) { check_change(class, at, choice) }

  outcome = forecast.outcome(class.signups, class.details.limits, dancer_id, choice)
    else panic("nobody is offered the choice that they have")
  if outcome.is_line_full { fail calls.invalid(line_is_full) }
  outcome
}

fn check_change(class: Class, at: Size, choice: Choice) {
  if roster.obstacle_to_change(class.signups, at, choice) is some(obstacle) {
    fail calls.invalid(explain(obstacle, class, class.signups[at]))
  }
}

fn explain(obstacle: roster.Obstacle, class: Class, own: Signup) -> Text {
  match obstacle {
    :dancing_other_part => "Your place is for the other part. {way_to_other_part(class, own)}"
    :earlier_dancer_waits => "Someone who signed up before you is waiting for that part."
  }
}

// Signing up again can cost a dancer their place, so it's only advised if they can't switch.
fn way_to_other_part(class: Class, own: Signup) -> Text {
  is_week = class.course_id is not none
  if own.flexible_part()?.other() is some(to)
      and roster.way_to_switch(class.signups, to) is not none {
    return "Press \"{to.switch_label()}\"{if is_week { " on that week's page" } else { "" }} first."
  }

  "{if is_week { "Leave the course" } else { "Withdraw" }}, and then sign up again."
}

// "Lead instead" or "Follow instead". In a course, it's for one week alone.
export mutation switch_part(user: User, edit db: State, edit tx: Tx, id: Text, to: Part) {
  spec before = list_of(old db, id)
  spec own = before.find_where(it => it.dancer_id == user.id)
  claim succeeds
    == ((old db).classes.row(id) is some(was)
      and is_open_to(was, user.id, (old tx).now)
      and may_switch(before, user.id, to))
  claim if fails or (own is some(at) and before[at].part == to) { identical(db, old db) }
  claim if succeeds and own is some(at) and before[at].part != to {
    has_switched(before, list_of(db, id), at, to)
  }

  // None of their earlier changes of part is left to mislead them.
  claim if succeeds and own is some(at) and before[at].part != to {
    has_no_part_change(db, tx.user_id, id)
  }

  // It changes no other week, and nothing of this one but its dancers' parts.
  claim db.classes.differs_only_at((old db).classes, id)
  claim if succeeds {
    (old db).classes.row(id) is some(was)
      and db.classes.row(id) is some(saved)
      and identical(saved, Class { ..was, signups: saved.signups })
      and is_harmless_switch(was.signups, saved.signups, user.id)
      and promises.stays_settled(was.signups, saved.signups, was.details.limits)
  }

  claim if succeeds { reach_everyone(old db, db, tx.user_id, tx.now) }

  var class = access.class_to_dance(db, user, id, tx.now)
  at = check_switch(class, user.id, to) catch e { fail weeks.refused_by(class, e) }
  if class.signups[at].part == to { return }
  roster.switch_part(edit class.signups, at, to)
  telling.save_and_tell(edit db, edit tx, id, class)
  kept_updates.drop_part_changes(edit db, tx.user_id, id)
}

// Returns the dancer's position, or refuses unless they have that part or can get it.
fn check_switch(class: Class, dancer_id: Str, to: Part) -> Size {
  at = own_position(class.signups, dancer_id)
  part = class.signups[at].flexible_part()
    else fail calls.invalid("Only a dancer who chose either, and is in, can switch part.")
  if part != to and roster.way_to_switch(class.signups, to) is none {
    fail calls.invalid(why_no_switch(class))
  }

  at
}

// A dancer who can't cross alone would widen the gap by two.
pub fn why_no_switch(class: Class) -> Text {
  is_past_limit = imbalance(class.signups) + 2 > class.details.limits.max_imbalance
  harm = if is_past_limit { "out of balance" } else { "less even" }
  "The class would be {harm}, and no flexible dancer can trade with you."
}

fn own_position(signups: [Signup], dancer_id: Str) -> Size {
  roster.position_of(signups, dancer_id)
    else fail calls.invalid("You aren't signed up for this class.")
}

const line_is_full = "The waiting list for that part is full."

fn check_line(signups: [Signup], choice: Choice) {
  if roster.is_line_too_long(signups, choice) { fail calls.invalid(line_is_full) }
}
