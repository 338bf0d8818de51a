// The lists of classes on the first screen.
import server/backend { Now, User }
import ./account
import ./dance_class { Class, Details, Status }
import ./state { State }

// What everyone who is signed in may know about a class.
pub data Summary { key id: Text, details: Details, starts: Moment, teacher: Text, status: Status }

// A class stays on the timetable while it's being taught, so that its list is at hand.
const time_in_class = 3h

export query upcoming(_user: User, now: Now, db: State) -> List<Summary> {
  soonest_first = db.classes.all_by(it => it.starts).from(now - time_in_class)
  soonest_first.map(row => summarize(db, now, row.key(), row.value()))
}

fn summarize(db: State, now: Moment, id: Str, class: Class) -> Summary {
  Summary {
    id,
    details: class.details,
    starts: class.starts,
    teacher: account.name_of(db, class.teacher_id),
    status: class.status(now),
  }
}
