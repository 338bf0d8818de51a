// All that a course's screen shows. It names nobody on a list, which is left to each week's screen.
import server/backend { Now, User }
import ./access
import ./course { Terms }
import ./dance_class { Class }
import ./roster
import ./state { State }
import ./timetable { Summary }
import ./weeks

// `place_in_line` is the user's, if they're waiting.
pub data Week { summary: Summary, place_in_line: Int? }

// The weeks are in order of their starts.
pub data CoursePage { id: Text, usual: Terms, weeks: List<Week>, may_manage: Bool }

export query show(user: User, now: Now, db: State, id: Text) -> CoursePage {
  course = access.course_to_see(db, user, id)
  CoursePage {
    id,
    usual: course.usual,
    weeks: weeks.of(db, id).map(week => Week {
      summary: timetable.summarize(db, user, now, week.id, week.class),
      place_in_line: own_place_in_line(user, week.class),
    }),
    may_manage: access.may_manage_course(user, course),
  }
}

fn own_place_in_line(user: User, class: Class) -> Int? {
  roster.place_in_line(class.signups, try roster.position_of(class.signups, user.id))
}
