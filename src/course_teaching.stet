// What a teacher does with a whole course. She moves or cancels one week as she does a class.
import calls { Edit, Seen }
import server/backend { Now, Staff, Tx, User }
import ./access
import ./class_promises { changes_just, is_revised }
import ./course { Course, Terms, WeekCount }
import ./course_promises { are_changed, has_just_edits, is_open_week }
import ./dance_class { Class, Details }
import ./state { State }
import ./teaching
import ./telling
import ./weeks { ByWeek }

pub data Plan { first_week: Details, week_count: WeekCount }

// Returns the new course's id.
export mutation post(_: Staff, edit db: State, edit tx: Tx, plan: Plan) -> Text {
  first = plan.first_week
  teaching.check_limits(first.limits)
  _ = teaching.clocks_of(first)
  id = tx.new_id()
  db.courses.insert(id, Course { teacher_id: tx.user_id, usual: course.terms_of(first) })
  for week in 0..plan.week_count {
    day = first.day.plus_days(7 * week)
      else fail calls.invalid("The course would end after the year 9999.", field: "day")
    details = Details { ..first, day }
    starts = teaching.future_start(details, tx.now) catch e { fail weeks.dated(e, day) }
    db.classes.insert(tx.new_id(), Class { teacher_id: tx.user_id, details, starts, course_id: id })
  }

  id
}

// What the form for a new course begins from: nothing, or the one to repeat, a week after its last.
export query to_post(staff: Staff, db: State, repeated_id: Text?) -> Plan? {
  id = try repeated_id
  usual = access.course_to_see(db, User.of_staff(staff), id).usual
  earlier = weeks.of(db, id)
  last = earlier[earlier.size - 1].class.details
  Plan {
    first_week: Details { ..usual.over(last), day: last.day.plus_days(7) else last.day },
    week_count: earlier.size,
  }
}

// What the form for editing a course begins from.
export query to_edit(user: User, now: Now, db: State, id: Text) -> Terms {
  _ = access.weeks_to_manage(db, user, id, now)
  access.course_to_review(db, user, id).usual
}

// Changes the edited fields in every open week.
export mutation update(
  user: User,
  edit db: State,
  edit tx: Tx,
  id: Text,
  change: Edit<Terms>,
) -> Terms {
  claim if fails { identical(db, old db) }
  claim if succeeds {
    (old db).courses.row(id) is some(earlier)
      and changes_just(
        old db,
        db,
        was => is_open_week(was, id, (old tx).now),
        (was, class) => is_revised(was, class)
          and has_just_edits(was, class, earlier.usual, result),
      )
  }

  saved = access.course_to_review(db, user, id)
  var open = access.weeks_to_manage(db, user, id, tx.now)
  usual = change.over(saved.usual)
  teaching.check_limits(usual.limits)
  spec saved_weeks = open
  for done, edit week in open {
    invariant are_changed(
      saved_weeks,
      open,
      done,
      (was, class) => is_revised(was, class) and has_just_edits(was, class, saved.usual, usual),
    )

    details = course.edited(week.class.details, saved.usual, usual)
    teaching.revise(edit week.class, details, tx.now) catch e {
      fail weeks.refused_by(week.class, e)
    }
  }

  db.courses.put(id, Course { ..saved, usual })
  telling.save_all_and_tell(edit db, edit tx, open)
  usual
}

// Cancels every open week.
export mutation cancel(
  user: User,
  edit db: State,
  edit tx: Tx,
  id: Text,
  seen: Seen<ByWeek<Details>>,
) {
  claim if fails { identical(db, old db) }
  claim if succeeds {
    changes_just(
      old db,
      db,
      was => is_open_week(was, id, (old tx).now),
      (was, class) => identical(class, Class { ..was, is_canceled: true }),
    )
  }

  var open = access.weeks_to_manage(db, user, id, tx.now)
  spec saved_weeks = open
  for done, edit week in open {
    invariant are_changed(saved_weeks, open, done, (was, class) => identical(class, Class {
      ..was,
      is_canceled: true,
    }))

    weeks.seen_of(seen, week.id).check_unchanged(week.class.details, weeks.has_changed) catch e {
      fail weeks.refused_by(week.class, e)
    }

    week.class.is_canceled = true
  }

  telling.save_all_and_tell(edit db, edit tx, open)
}
