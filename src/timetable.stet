// The lists of classes on the first screen.
import server/backend { Now, User }
import ../share/parts { Choice, Part }
import ./access
import ./account
import ./dance_class { Class, Details, Schedule, Status }
import ./forecast
import ./signup { Signup, Standing }
import ./state { State }

// The dancers who are in and taking one part, and how many of those chose either.
pub data Side { dancers: Int, flexible: Int }

pub data Numbers { leads: Side, follows: Side, waiting: Int }

// What everyone who is signed in may know about a class, and their own sign-up.
pub data Summary {
  key id: Text,
  details: Details,
  schedule: Schedule,
  teacher: Text,
  status: Status,
  numbers: Numbers,
  room_for: List<Choice>,  // the sign-ups that would get in at once
  mine: Standing?,
  is_teaching: Bool,
}

// A class stays on the timetable while it's being taught, so that its list is at hand.
const time_in_class = 3h

const past_classes_shown = 50

export query upcoming(user: User, now: Now, db: State) -> List<Summary> {
  soonest_first = db.classes.all_by(it => it.starts).from(now - time_in_class)
  soonest_first.map(row => summarize(db, user, now, row.key(), row.value()))
}

// The latest classes that the user taught or signed up for.
export query past(user: User, now: Now, db: State) -> List<Summary> {
  own = db.classes.all_by(it => it.person).under(user.id)
  latest = own.before((user.id, now - time_in_class)).reversed().limit(past_classes_shown)
  latest.map(row => summarize(db, user, now, row.key(), row.value()))
}

pub fn summarize(db: State, user: User, now: Moment, id: Str, class: Class) -> Summary {
  Summary {
    id,
    details: class.details,
    schedule: class.schedule(),
    teacher: account.name_of(db, class.teacher_id),
    status: class.status(now),
    numbers: numbers_of(class.signups),
    room_for: forecast.room_for(class.signups, class.details.limits),
    mine: class.signups.first_where(it => it.dancer_id == user.id)?.standing(),
    is_teaching: access.teaches(user, class),
  }
}

pub fn numbers_of(signups: [Signup]) -> Numbers {
  Numbers {
    leads: side(signups, :lead),
    follows: side(signups, :follow),
    waiting: signup.waiting(signups).total(),
  }
}

fn side(signups: [Signup], part: Part) -> Side {
  Side {
    dancers: signup.dancing(signups, part),
    flexible: signups.count(it => it.part == part and it.choice == :either),
  }
}
