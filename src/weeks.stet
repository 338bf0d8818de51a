// Finds a course's weeks, and says which of them refused an action.
import calls { CallError, Seen }
import time
import ../share/dates
import ../share/parts { Choice }
import ./course_promises { are_all_rows, is_open_week }
import ./dance_class { Class, ClassRow }
import ./state { State }

// In order of their starts.
pub fn of(db: State, course_id: Str) -> List<ClassRow> {
  claim are_all_rows(result, db, class => class.course_id == course_id)

  rows = db.classes.all_with_key(it => it.course, course_id).to_list()
  rows.map(((id, class)) => ClassRow { id, class }).sorted_by(it => it.class.starts)
}

pub fn open(db: State, course_id: Str, now: Moment) -> List<ClassRow> {
  claim are_all_rows(result, db, class => is_open_week(class, course_id, now))

  of(db, course_id).filter(it => it.class.status(now) is :open)
}

// What a dancer chose, which is the same in each open week. It's none if they aren't in any.
pub fn choice_in(open_weeks: [ClassRow], dancer_id: Str) -> Choice? {
  open_weeks.first_where(it => it.class.lists(dancer_id))?.class.choice_of(dancer_id)
}

// Refuses an action that can't be done for one week alone.
pub fn check_single(class: Class, message: Str) {
  if class.course_id is not none { fail calls.invalid(message) }
}

// A week's refusal begins with its date, and a single class's is left as it is. Weeks are tried in
// order, so the one that's named is the earliest that would refuse.
pub fn refused_by(class: Class, take refusal: CallError) -> CallError {
  if class.course_id is none { refusal } else { dated(refusal, class.details.day) }
}

pub fn dated(refusal: CallError, day: time.Date) -> CallError {
  CallError { ..refusal, message: "{dates.month_and_day(day)}: {refusal.message}" }
}

// Something about each of several weeks, with the week's id.
pub type ByWeek<T> = List<(Text, T)>

// What a screen showed of one week, out of what it showed of them all.
pub fn seen_of<T: Copy + Owned>(seen: Seen<ByWeek<T>>, week_id: Str) -> Seen<T> {
  (_, shown) = seen.value.first_where(it => it.0 == week_id) else fail calls.invalid(has_changed)
  Seen.of(shown)
}

pub const has_changed = "This course has just changed. Take a look first."
