// The rules about saved courses, which `State.rules` applies to every change. Each week also keeps
// the rules in class_rules.stet.
import server/saved_state { Tx }
import ./class_promises { is_open }
import ./class_rules { is_in_charge }
import ./roles { Role }
import ./signup { Signup }
import ./state { State }

pub fn managed_by_teachers(before: State, after: State, tx: Tx) -> Bool {
  after.courses.all_old_rows(before.courses, was => is_in_charge(tx, was.teacher_id))
    and after.courses.all_new_values(
      before.courses,
      course => course.teacher_id,
      id => id == tx.user_id and tx.role >= Role.teacher.rank(),
    )
}

// A class never joins a course or leaves one, and a week is only added along with its course.
pub fn keep_their_weeks(before: State, after: State) -> Bool {
  after.classes.all_changes(
    before.classes,
    (_, old_class, new_class) => match (old_class, new_class?.course_id) {
      (some(was), course_id) => course_id == was.course_id
      (none, some(course_id)) => after.courses.has(course_id) and not before.courses.has(course_id)
      (none, none) => true
    },
  )
}

// A dancer who joins a week's list, or changes their choice there, has that choice in every open
// week that lists them. Nothing else can make their choices differ, since no week opens again.
pub fn new_choices_match_other_weeks(before: State, after: State, now: Moment) -> Bool {
  after.classes.all_changes(before.classes, (_, old_class, new_class) => {
    class = new_class else return true
    course_id = class.course_id else return true
    class.signups.all(entry => {
      old_class?.signups.any(it => it.dancer_id == entry.dancer_id and it.choice == entry.choice)
          == true
        or is_chosen_throughout(entry, after, course_id, now)
    })
  })
}

fn is_chosen_throughout(entry: Signup, db: State, course_id: Str, now: Moment) -> Bool {
  db.classes.all_with_key(it => it.course, course_id).values().all(week => {
    not is_open(week, now)
      or week.signups.all(it => it.dancer_id != entry.dancer_id or it.choice == entry.choice)
  })
}
