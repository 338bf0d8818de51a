// All that a course's screen shows. It names nobody on a list, which is left to each week's screen.
import server/backend { Now, User }
import ../share/parts { Choice }
import ./access
import ./class_page
import ./class_summary { Summary }
import ./course { Terms }
import ./dance_class { ClassRow }
import ./forecast { Outcome }
import ./places
import ./roster
import ./state { State }
import ./weeks

// `place_in_line` is the user's, if they're waiting.
pub data Week { summary: Summary, place_in_line: Int?, comeback: Outcome? }

// What a choice would lead to in each week that it applies to, by the week's id. If one would
// refuse it, `refusal` says so, and `outcomes` stops there.
pub data Offer { key choice: Choice, outcomes: Map<Text, Outcome>, refusal: Text? = none }

// The weeks are in order of their starts. `offers` has each choice but the one that the user has.
pub data CoursePage {
  id: Text,
  usual: Terms,
  weeks: List<Week>,
  offers: List<Offer>,
  may_manage: Bool,
}

export query show(user: User, now: Now, db: State, id: Text) -> CoursePage {
  course = access.course_to_see(db, user, id)
  CoursePage {
    id,
    usual: course.usual,
    weeks: weeks.of(db, id).map(week => week_for(db, user, now, week)),
    offers: offers_for(user, weeks.open(db, id, now)),
    may_manage: access.may_manage_course(user, course),
  }
}

fn week_for(db: State, user: User, now: Moment, week: ClassRow) -> Week {
  summary = class_summary.of(db, user, now, week.id, week.class)
  own = roster.position_of(week.class.signups, user.id)
  Week {
    place_in_line: if own is some(at) {
      roster.place_in_line(week.class.signups, at)
    } else {
      none
    },
    comeback: class_page.comeback(user, summary, week.class),
    summary,
  }
}

fn offers_for(user: User, open: [ClassRow]) -> List<Offer> {
  chosen = weeks.choice_in(open, user.id)
  affected = open.filter(it => chosen is none or it.class.lists(user.id))
  Choice.all.filter(it => chosen != it).map(choice => offer_for(user, affected, choice))
}

fn offer_for(user: User, affected: [ClassRow], choice: Choice) -> Offer {
  var outcomes = Map<Text, Outcome>()
  for week in affected {
    outcomes[week.id] = places.try_out(week.class, user.id, choice) catch e {
      return Offer { choice, outcomes, refusal: weeks.refused_by(week.class, e).message }
    }
  }

  Offer { choice, outcomes }
}
