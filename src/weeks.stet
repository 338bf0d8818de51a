// Finds a course's weeks, and says which of them refused an action.
import calls { CallError }
import time
import ../share/dates
import ./dance_class { ClassRow }
import ./state { State }

// In order of their starts.
pub fn of(db: State, course_id: Str) -> List<ClassRow> {
  rows = db.classes.all_with_key(it => it.course, course_id).to_list()
  rows.map(((id, class)) => ClassRow { id, class }).sorted_by(it => it.class.starts)
}

pub fn open(db: State, course_id: Str, now: Moment) -> List<ClassRow> {
  of(db, course_id).filter(it => it.class.status(now) is :open)
}

// Weeks are tried in order, and a failure saves nothing, so this names the earliest that refuses.
pub fn dated(refusal: CallError, day: time.Date) -> CallError {
  CallError { ..refusal, message: "{dates.month_and_day(day)}: {refusal.message}" }
}
