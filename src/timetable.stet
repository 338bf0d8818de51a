// The lists of classes on the first screen.
import server/backend { Now, User }
import ../share/parts { Choice, Part }
import ./access
import ./account
import ./dance_class { Class, ClassRow, Details, Schedule, Status }
import ./forecast
import ./signup { Signup, Standing }
import ./state { State }
import ./weeks

// The dancers who are in and taking one part, and how many of those chose either.
pub data Side { dancers: Int, flexible: Int }

pub data Numbers { leads: Side, follows: Side, waiting: Int }

// The course that a week belongs to. `open_weeks` has the user's sign-up in each, if it lists them.
// `is_mine` says that one does, or with none open, that a week which isn't yet past does.
pub data Progress { id: Text, week_count: Int, open_weeks: List<Standing?>, is_mine: Bool }

// What everyone who is signed in may know about a class, and their own sign-up.
pub data Summary {
  key id: Text,
  details: Details,
  schedule: Schedule,
  teacher: Text,
  status: Status,
  numbers: Numbers,
  room_for: List<Choice>,  // the sign-ups that would get in at once
  mine: Standing?,
  is_teaching: Bool,
  course: Progress?,
}

// A class stays on the timetable while it's being taught, so that its list is at hand.
const time_in_class = 3h

const past_classes_shown = 50

export query upcoming(user: User, now: Now, db: State) -> List<Summary> {
  var listed = List<Summary>(), courses_met = Set<Text>()
  for row in db.classes.all_by(it => it.starts).from(now - time_in_class) {
    shown = shown_for(db, now, edit courses_met, row.key(), row.value()) else continue
    listed.push(summarize(db, user, now, shown.id, shown.class))
  }

  listed.sort_by(it => it.schedule.starts)
  listed
}

// The latest classes and courses that the user taught or signed up for.
export query past(user: User, now: Now, db: State) -> List<Summary> {
  own = db.classes.all_by(it => it.person).under(user.id)
  var listed = List<Summary>(), courses_met = Set<Text>()
  for row in own.before((user.id, now - time_in_class)).reversed() {
    shown = shown_for(db, now, edit courses_met, row.key(), row.value()) else continue
    if not is_past(shown.class, now) { continue }
    listed.push(summarize(db, user, now, shown.id, shown.class))
    if listed.size == past_classes_shown { break }
  }

  listed.sort_by(it => now - it.schedule.starts)
  listed
}

fn is_past(class: Class, now: Moment) -> Bool { class.starts < now - time_in_class }

// A single class stands for itself. A course is shown at one of its weeks, and only once.
fn shown_for(
  db: State,
  now: Moment,
  edit courses_met: Set<Text>,
  take id: Text,
  take class: Class,
) -> ClassRow? {
  course_id = class.course_id else return ClassRow { id, class }
  if courses_met.has(course_id) { return none }
  courses_met.add(course_id)
  week_to_show(weeks.of(db, course_id), now)
}

// The next week, or else the last that was held. It's only past if they all are.
fn week_to_show(all: [ClassRow], now: Moment) -> ClassRow {
  all.first_where(it => it.class.status(now) is :open)
    else all.last_where(it => not it.class.is_canceled and not is_past(it.class, now))
    else all.first_where(it => not is_past(it.class, now))
    else all.last_where(it => not it.class.is_canceled)
    else all[all.size - 1]
}

pub fn summarize(db: State, user: User, now: Moment, id: Str, class: Class) -> Summary {
  Summary {
    id,
    details: class.details,
    schedule: class.schedule(),
    teacher: account.name_of(db, class.teacher_id),
    status: class.status(now),
    numbers: numbers_of(class.signups),
    room_for: forecast.room_for(class.signups, class.details.limits),
    mine: own_standing(user, class),
    is_teaching: access.teaches(user, class),
    course: class.course_id.map(course_id => progress(db, user, now, course_id)),
  }
}

fn progress(db: State, user: User, now: Moment, course_id: Str) -> Progress {
  classes = weeks.of(db, course_id).map(it => copy it.class)
  open_weeks = classes.filter(it => it.status(now) is :open).map(it => own_standing(user, it))
  is_mine = if open_weeks.is_empty() {
    classes.any(it => not is_past(it, now) and it.lists(user.id))
  } else {
    open_weeks.any(it => it is not none)
  }

  Progress { id: course_id, week_count: classes.size, open_weeks, is_mine }
}

fn own_standing(user: User, class: Class) -> Standing? {
  class.signups.first_where(it => it.dancer_id == user.id)?.standing()
}

pub fn numbers_of(signups: [Signup]) -> Numbers {
  Numbers {
    leads: side(signups, :lead),
    follows: side(signups, :follow),
    waiting: signup.waiting(signups).total(),
  }
}

fn side(signups: [Signup], part: Part) -> Side {
  Side {
    dancers: signup.dancing(signups, part),
    flexible: signups.count(it => it.part == part and it.choice == :either),
  }
}
