// What a dancer does about their own place in a course. Each week has its turn in order of their
// starts, by the rules for a class in places.stet, and nothing is saved if one refuses. Each `seen`
// has what the screen showed of the weeks, by their ids.
import calls { Seen }
import server/backend { Tx, User }
import ../share/parts { Choice }
import ../share/standing { Standing }
import ./access
import ./class_promises { changes_just, choice_on, has_chosen, has_joined, has_left, is_on }
import ./course_promises { are_all_rows, are_changed, has_one_choice_each, is_open_week }
import ./dance_class { ClassRow, Schedule }
import ./places { PlacesInLine }
import ./state { State }
import ./telling
import ./update_rules { reach_everyone }
import ./weeks { ByWeek }

export mutation sign_up(
  user: User,
  edit db: State,
  edit tx: Tx,
  id: Text,
  seen: Seen<ByWeek<Schedule>>,
  choice: Choice,
) {
  claim if fails { identical(db, old db) }
  claim if succeeds {
    changes_just(
      old db,
      db,
      was => is_open_week(was, id, (old tx).now),
      (was, class) => has_joined(was, class, user.id, choice),
    )
  }

  var open = access.weeks_to_dance(db, user, id, tx.now)
  spec saved_weeks = open
  for done, edit week in open {
    invariant are_changed(
      saved_weeks,
      open,
      done,
      (was, class) => has_joined(was, class, user.id, choice),
    )

    places.join(edit week.class, user.id, weeks.seen_of(seen, week.id), choice) catch e {
      fail weeks.refused_by(week.class, e)
    }
  }

  telling.save_all_and_tell(edit db, edit tx, open)
}

export mutation leave(
  user: User,
  edit db: State,
  edit tx: Tx,
  id: Text,
  seen: Seen<ByWeek<Standing>>,
) {
  claim if fails { identical(db, old db) }
  claim if succeeds {
    changes_just(
      old db,
      db,
      was => is_open_week(was, id, (old tx).now) and is_on(was, user.id),
      (was, class) => has_left(was, class, user.id),
    )
  }

  var own = own_weeks(db, user, id, tx.now)
  spec saved_weeks = own
  for done, edit week in own {
    invariant are_changed(saved_weeks, own, done, (was, class) => has_left(was, class, user.id))

    places.give_up(edit week.class, user.id, weeks.seen_of(seen, week.id)) catch e {
      fail weeks.refused_by(week.class, e)
    }
  }

  telling.save_all_and_tell(edit db, edit tx, own)
}

export mutation change_choice(
  user: User,
  edit db: State,
  edit tx: Tx,
  id: Text,
  seen: Seen<ByWeek<PlacesInLine>>,
  choice: Choice,
) {
  claim if fails { identical(db, old db) }
  claim if succeeds {
    changes_just(
      old db,
      db,
      was => is_open_week(was, id, (old tx).now)
        and is_on(was, user.id)
        and choice_on(was, user.id) != choice,
      (was, class) => has_chosen(was, class, user.id, choice),
    )
  }

  claim if succeeds { reach_everyone(old db, db, tx.user_id, tx.now) }
  claim if succeeds and has_one_choice_each(old db, tx.now) { has_one_choice_each(db, tx.now) }

  var own = own_weeks(db, user, id, tx.now).filter(it => it.class.choice_of(user.id) != choice)
  if own.is_empty() { return }
  spec saved_weeks = own
  for done, edit week in own {
    invariant are_changed(
      saved_weeks,
      own,
      done,
      (was, class) => has_chosen(was, class, user.id, choice),
    )

    places.choose_again(edit week.class, user.id, weeks.seen_of(seen, week.id), choice) catch e {
      fail weeks.refused_by(week.class, e)
    }
  }

  // They may have been giving up their place in line for the sake of a week that has since closed.
  if seen.value.size != own.size { fail calls.invalid(weeks.has_changed) }
  telling.save_all_and_tell(edit db, edit tx, own)
  proof course_promises.changing_keeps_one_choice(old db, db, id, user.id, choice, tx.now)
}

// "I can come after all", which undoes `places.withdraw` but for the place in line. Unlike the
// rest, this takes a week's id.
export mutation come_back(user: User, edit db: State, edit tx: Tx, id: Text, seen: Seen<Schedule>) {
  // It changes no other week, and costs nobody else a place or a turn.
  claim db.classes.differs_only_at((old db).classes, id)
  claim if succeeds {
    (old db).classes.row(id) is some(was)
      and was.course_id is some(its_course)
      and db.classes.row(id) is some(saved)
      and any other_id: Text {
        (old db).classes.row(other_id) is some(other)
          and is_open_week(other, its_course, (old tx).now)
          and choice_on(other, user.id) is some(current)
          and has_joined(was, saved, user.id, current)
      }
  }

  var week = access.class_to_dance(db, user, id, tx.now)
  course_id = copy week.course_id else fail calls.invalid("This class isn't part of a course.")
  choice = weeks.choice_in(weeks.open(db, course_id, tx.now), user.id)
    else fail calls.invalid(not_signed_up)
  places.join(edit week, user.id, seen, choice) catch e { fail weeks.refused_by(week, e) }
  telling.save_and_tell(edit db, edit tx, id, week)
}

const not_signed_up = "You aren't signed up for this course."

// The open weeks that list the user. If there's none, they've left the course.
fn own_weeks(db: State, user: User, course_id: Str, now: Moment) -> List<ClassRow> {
  claim if succeeds {
    are_all_rows(result, db, class => is_open_week(class, course_id, now) and is_on(class, user.id))
  }

  own = access.weeks_to_dance(db, user, course_id, now).filter(it => it.class.lists(user.id))
  if own.is_empty() { fail calls.invalid(not_signed_up) }
  own
}
