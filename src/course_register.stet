// The teacher's own grid of who has signed up for each week of a course.
import calls { Seen }
import fields
import time
import server/backend { Now, Tx, User }
import ../share/parts { Choice }
import ../share/standing { Standing }
import ./access
import ./account
import ./class_promises { changes_just, has_left, is_on }
import ./class_summary { Numbers }
import ./course_promises { are_changed, is_open_week }
import ./dance_class { Status }
import ./register
import ./signup { Signup }
import ./state { database, State }
import ./telling
import ./weeks { ByWeek }

pub data Week { key id: Text, day: time.Date, status: Status, numbers: Numbers }

// `places` has the dancer's sign-up in each week, if it lists them. `choice` is their latest.
pub data Row {
  key dancer_id: Text,
  name: Text,
  email: Text,
  choice: Choice,
  places: List<Standing?>,
}

pub Row is fields.Fields

// The weeks are in order of their starts, and the dancers in the order that those first list them.
pub data Register { title: Text, weeks: List<Week>, rows: List<Row> }

export query show(user: User, now: Now, id: Text) -> Register {
  db = database.state()
  title = access.course_to_review(db, user, id).usual.title
  all = weeks.of(db, id)
  var rows = Map<Text, Row>()
  for at, week in all {
    for entry in week.class.signups {
      if not rows.has(entry.dancer_id) { rows[entry.dancer_id] = new_row(db, entry, all.size) }
      edit row = rows[entry.dancer_id]
      row.places[at] = entry.standing()
      if not week.class.is_canceled { row.choice = entry.choice }
    }
  }

  Register {
    title,
    weeks: all.map(week => Week {
      id: week.id,
      day: week.class.details.day,
      status: week.class.status(now),
      numbers: class_summary.numbers_of(week.class.signups),
    }),
    rows: rows.values(),
  }
}

fn new_row(db: State, entry: Signup, week_count: Size) -> Row {
  Row {
    dancer_id: entry.dancer_id,
    name: account.name_of(db, entry.dancer_id),
    email: register.email_of(entry.dancer_id),
    choice: entry.choice,
    places: List.filled(week_count, none),
  }
}

// Takes a dancer off every open week that lists them.
export mutation remove(
  user: User,
  edit db: State,
  edit tx: Tx,
  id: Text,
  dancer_id: Text,
  seen_is_in: Seen<ByWeek<Bool>>,
) {
  claim if fails { identical(db, old db) }
  claim if succeeds {
    changes_just(
      old db,
      db,
      was => is_open_week(was, id, (old tx).now) and is_on(was, dancer_id),
      (was, class) => has_left(was, class, dancer_id),
    )
  }

  var theirs = access.weeks_to_manage(db, user, id, tx.now).filter(it => it.class.lists(dancer_id))
  if theirs.is_empty() {
    fail calls.invalid("They're no longer signed up for this course.")
  }

  spec saved_weeks = theirs
  for done, edit week in theirs {
    invariant are_changed(
      saved_weeks,
      theirs,
      done,
      (was, class) => has_left(was, class, dancer_id),
    )

    register.take_off(edit week.class, dancer_id, weeks.seen_of(seen_is_in, week.id)) catch e {
      fail weeks.refused_by(week.class, e)
    }
  }

  telling.save_all_and_tell(edit db, edit tx, theirs)
}
