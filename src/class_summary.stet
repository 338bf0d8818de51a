// What the timetable, and the pages of a class and a course, all say about a class.
import server/backend { User }
import ../share/parts { Choice, Part }
import ../share/standing { Standing, is_on_course }
import ./access
import ./account
import ./dance_class { Class, Details, Schedule, Status }
import ./forecast
import ./signup { Signup }
import ./state { State }
import ./weeks

// The dancers who are in and taking one part, and how many of those chose either.
pub data Side { dancers: Int, flexible: Int }

pub data Numbers { leads: Side, follows: Side, waiting: Int }

// The course that a week belongs to. `open_weeks` has the user's sign-up in each, if it lists them.
// `is_mine` puts it under "Yours", as it is for anyone who `is_on_course`. With no open week nobody
// is, so it then stays for those whom a week lists, until that week is past.
pub data Progress { id: Text, week_count: Int, open_weeks: List<Standing?>, is_mine: Bool }

// What everyone who is signed in may know about a class, and their own sign-up.
pub data Summary {
  key id: Text,
  details: Details,
  schedule: Schedule,
  teacher: Text,
  status: Status,
  numbers: Numbers,
  room_for: List<Choice>,  // the sign-ups that would get in at once
  mine: Standing?,
  is_teaching: Bool,
  course: Progress?,
}

pub fn of(db: State, user: User, now: Moment, id: Str, class: Class) -> Summary {
  Summary {
    id,
    details: class.details,
    schedule: class.schedule(),
    teacher: account.name_of(db, class.teacher_id),
    status: class.status(now),
    numbers: numbers_of(class.signups),
    room_for: forecast.room_for(class.signups, class.details.limits),
    mine: own_standing(user, class),
    is_teaching: access.teaches(user, class),
    course: class.course_id.map(course_id => progress(db, user, now, course_id)),
  }
}

fn progress(db: State, user: User, now: Moment, course_id: Str) -> Progress {
  classes = weeks.of(db, course_id).map(it => copy it.class)
  open_weeks = classes.filter(it => it.status(now) is :open).map(it => own_standing(user, it))
  is_mine = if open_weeks.is_empty() {
    classes.any(it => not it.is_past(now) and it.lists(user.id))
  } else {
    is_on_course(open_weeks)
  }

  Progress { id: course_id, week_count: classes.size, open_weeks, is_mine }
}

fn own_standing(user: User, class: Class) -> Standing? {
  class.signups.first_where(it => it.dancer_id == user.id)?.standing()
}

pub fn numbers_of(signups: [Signup]) -> Numbers {
  Numbers {
    leads: side(signups, :lead),
    follows: side(signups, :follow),
    waiting: signup.waiting(signups).total(),
  }
}

fn side(signups: [Signup], part: Part) -> Side {
  Side {
    dancers: signup.dancing(signups, part),
    flexible: signups.count(it => it.part == part and it.choice == :either),
  }
}
