// Who may see and do what. Queries and mutations ask these functions, and don't test the user
// themselves.
import calls
import server/backend { User }
import server/members { Member }
import server/private_rows { Private }
import ./account
import ./course { Course }
import ./dance_class { Class, ClassRow }
import ./roles { Role }
import ./roster
import ./state { State }
import ./weeks

pub fn may_teach(user: User) -> Bool { user.role >= Role.teacher.rank() }
pub fn is_admin(user: User) -> Bool { user.role >= Role.admin.rank() }

pub fn teaches(user: User, class: Class) -> Bool { class.teacher_id == user.id }

pub fn may_manage(user: User, class: Class) -> Bool {
  is_admin(user) or (may_teach(user) and teaches(user, class))
}

pub fn may_manage_course(user: User, course: Course) -> Bool {
  is_admin(user) or (may_teach(user) and course.teacher_id == user.id)
}

// All that a teacher can do to an account is to withdraw a dancer's invitation.
pub fn may_change_account(user: User, member: Member) -> Bool {
  if is_admin(user) { member.id != user.id } else { member.invited and member.role < user.role }
}

// Everyone who is signed in may see every class.
pub fn class_to_see(db: State, _user: User, id: Str) -> Class {
  db.classes.get(id) else fail calls.not_found("There's no such class.")
}

// A class in which the user may sign up, change their choice or withdraw.
pub fn class_to_dance(db: State, user: User, id: Str, now: Moment) -> Class {
  class = class_to_see(db, user, id)
  if teaches(user, class) { fail calls.forbidden("You're teaching this class.") }
  check_open(class, now)
  class
}

// A class whose register the user may read, even once it's over.
pub fn class_to_review(db: State, user: User, id: Str) -> Class {
  class = class_to_see(db, user, id)
  if not may_manage(user, class) {
    fail calls.forbidden("That's only for this class's teacher.")
  }

  class
}

// A class that the user may edit, cancel or remove a dancer from.
pub fn class_to_manage(db: State, user: User, id: Str, now: Moment) -> Class {
  class = class_to_review(db, user, id)
  check_open(class, now)
  class
}

fn check_open(class: Class, now: Moment) {
  message = match class.status(now) {
    :open => return
    :started => "This class has already started."
    :canceled => "This class has been canceled."
  }

  fail weeks.refused_by(class, calls.invalid(message))
}

// Everyone who is signed in may see every course.
pub fn course_to_see(db: State, _user: User, id: Str) -> Course {
  db.courses.get(id) else fail calls.not_found("There's no such course.")
}

// The open weeks of a course in which the user may sign up, change their choice or leave.
pub fn weeks_to_dance(db: State, user: User, course_id: Str, now: Moment) -> List<ClassRow> {
  _ = course_to_see(db, user, course_id)
  open = open_weeks(db, course_id, now)
  if open.any(week => teaches(user, week.class)) {
    fail calls.forbidden("You're teaching this course.")
  }

  open
}

// A course whose register the user may read, even once it's over.
pub fn course_to_review(db: State, user: User, id: Str) -> Course {
  course = course_to_see(db, user, id)
  if not may_manage_course(user, course) {
    fail calls.forbidden("That's only for this course's teacher.")
  }

  course
}

// The open weeks of a course that the user may edit, cancel or remove a dancer from.
pub fn weeks_to_manage(db: State, user: User, course_id: Str, now: Moment) -> List<ClassRow> {
  _ = course_to_review(db, user, course_id)
  open = open_weeks(db, course_id, now)
  if not open.all(week => may_manage(user, week.class)) { panic("a course has one teacher") }
  open
}

fn open_weeks(db: State, course_id: Str, now: Moment) -> List<ClassRow> {
  open = weeks.open(db, course_id, now)
  if open.is_empty() { fail calls.invalid("This course has no open weeks left.") }
  open
}

// The names on a class's list, in its order. They say where someone will be on a given evening, so
// they're kept from anyone who has nothing to do with the class.
pub fn names_on_list(db: State, user: User, class: Class) -> List<Text>? {
  spec is_its_teacher = user.role >= Role.teacher.rank() and class.teacher_id == user.id
  spec is_listed = any entry in class.signups { entry.dancer_id == user.id }
  claim (result is not none) == (user.role >= Role.admin.rank() or is_its_teacher or is_listed)

  if not may_manage(user, class) and roster.position_of(class.signups, user.id) is none {
    return none
  }

  class.signups.map(it => account.name_of(db, it.dancer_id))
}

// Returns none if the row is someone else's.
pub fn own<T>(user: User, stored: Private<T>) -> read T? {
  from stored

  claim if result is not none { stored.owner == user.id }

  stored.read(private_rows.read_as(user.id))
}
