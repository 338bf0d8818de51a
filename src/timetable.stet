// The lists of classes on the first screen.
import server/backend { Now, User }
import ./class_summary { Summary }
import ./dance_class { Class, ClassRow, time_in_class }
import ./state { State }
import ./weeks

const past_classes_shown = 50

export query upcoming(user: User, now: Now, db: State) -> List<Summary> {
  var listed = List<Summary>(), courses_met = Set<Text>()
  for row in db.classes.all_by(it => it.starts).from(now - time_in_class) {
    shown = shown_for(db, now, edit courses_met, row.key(), row.value()) else continue
    listed.push(class_summary.of(db, user, now, shown.id, shown.class))
  }

  listed.sort_by(it => it.schedule.starts)
  listed
}

// The latest classes and courses that the user taught or signed up for.
export query past(user: User, now: Now, db: State) -> List<Summary> {
  own = db.classes.all_by(it => it.person).under(user.id)
  var listed = List<Summary>(), courses_met = Set<Text>()
  for row in own.before((user.id, now - time_in_class)).reversed() {
    shown = shown_for(db, now, edit courses_met, row.key(), row.value()) else continue
    if not shown.class.is_past(now) { continue }
    listed.push(class_summary.of(db, user, now, shown.id, shown.class))
    if listed.size == past_classes_shown { break }
  }

  listed.sort_by(it => now - it.schedule.starts)
  listed
}

// A single class stands for itself. A course is shown at one of its weeks, and only once.
fn shown_for(
  db: State,
  now: Moment,
  edit courses_met: Set<Text>,
  take id: Text,
  take class: Class,
) -> ClassRow? {
  course_id = class.course_id else return ClassRow { id, class }
  if courses_met.has(course_id) { return none }
  courses_met.add(course_id)
  week_to_show(weeks.of(db, course_id), now)
}

// The week that's shown decides which list the course is in, so it's only past if they all are.
fn week_to_show(all: [ClassRow], now: Moment) -> ClassRow {
  // The next week that dancers can sign up for.
  all.first_where(it => it.class.status(now) is :open)
    // One that's being taught.
    else all.last_where(it => not it.class.is_canceled and not it.class.is_past(now))
    // The next canceled week, which keeps the course in sight of those who were expecting it.
    else all.first_where(it => not it.class.is_past(now))
    // The last that was held, once they're all past.
    else all.last_where(it => not it.class.is_canceled)
    // The last of all, if none was held.
    else all[all.size - 1]
}
