// What a dancer does about their own place in a course. Each week has its turn in order of their
// starts, by the rules for a class in places.stet, and nothing is saved if one refuses. Each `seen`
// has what the screen showed of the weeks, by their ids.
import calls { Seen }
import server/backend { Tx, User }
import ../share/parts { Choice }
import ./access
import ./dance_class { ClassRow, Schedule }
import ./places { Trade }
import ./signup { Standing }
import ./state { State }
import ./updates
import ./weeks { ByWeek }

export mutation sign_up(
  user: User,
  edit db: State,
  edit tx: Tx,
  id: Text,
  seen: Seen<ByWeek<Schedule>>,
  choice: Choice,
) {
  var open = access.weeks_to_dance(db, user, id, tx.now)
  for edit week in open {
    places.join(edit week.class, user.id, weeks.seen_of(seen, week.id), choice) catch e {
      fail weeks.refused_by(week.class, e)
    }
  }

  updates.save_all_and_tell(edit db, edit tx, open)
}

export mutation leave(
  user: User,
  edit db: State,
  edit tx: Tx,
  id: Text,
  seen: Seen<ByWeek<Standing>>,
) {
  var own = own_weeks(db, user, id, tx.now)
  for edit week in own {
    places.give_up(edit week.class, user.id, weeks.seen_of(seen, week.id)) catch e {
      fail weeks.refused_by(week.class, e)
    }
  }

  updates.save_all_and_tell(edit db, edit tx, own)
}

export mutation change_choice(
  user: User,
  edit db: State,
  edit tx: Tx,
  id: Text,
  seen: Seen<ByWeek<Trade>>,
  choice: Choice,
) {
  var own = own_weeks(db, user, id, tx.now)
  if weeks.choice_in(own, user.id) == choice { return }
  for edit week in own {
    places.trade(edit week.class, user.id, weeks.seen_of(seen, week.id), choice) catch e {
      fail weeks.refused_by(week.class, e)
    }
  }

  // They may have been giving up their place in line for the sake of a week that has since closed.
  if seen.value.size != own.size { fail calls.invalid(weeks.has_changed) }
  updates.save_all_and_tell(edit db, edit tx, own)
}

// "I can come after all", which undoes `places.withdraw` but for the place in line. Unlike the
// rest, this takes a week's id.
export mutation come_back(user: User, edit db: State, edit tx: Tx, id: Text, seen: Seen<Schedule>) {
  var week = access.class_to_dance(db, user, id, tx.now)
  course_id = copy week.course_id else fail calls.invalid("This class isn't part of a course.")
  choice = weeks.choice_in(weeks.open(db, course_id, tx.now), user.id)
    else fail calls.invalid(not_signed_up)
  places.join(edit week, user.id, seen, choice) catch e { fail weeks.refused_by(week, e) }
  updates.save_and_tell(edit db, edit tx, id, week)
}

const not_signed_up = "You aren't signed up for this course."

// The open weeks that list the user. If there's none, they've left the course.
fn own_weeks(db: State, user: User, course_id: Str, now: Moment) -> List<ClassRow> {
  own = access.weeks_to_dance(db, user, course_id, now).filter(it => it.class.lists(user.id))
  if own.is_empty() { fail calls.invalid(not_signed_up) }
  own
}
