// What the app promises about a whole course, beyond what class_promises.stet says of each week.
// This is only for claims.
import ../share/parts { Choice }
import ./class_promises { changes_just, choice_on, has_chosen, is_on, is_open }
import ./course { Terms }
import ./dance_class { Class, ClassRow }
import ./promises { has_no_repeats }
import ./state { State }

pub spec fn is_open_week(class: Class, course_id: Str, now: Moment) -> Bool {
  class.course_id == course_id and is_open(class, now)
}

// These are saved classes, each once, and they're all of those that are `wanted`.
pub spec fn are_all_rows(rows: [ClassRow], db: State, wanted: fn(Class) -> Bool) -> Bool {
  rows.all_distinct(it => it.id)
    and rows.all(it => identical(db.classes.row(it.id), some(it.class)) and wanted(it.class))
    and every id: Text {
      if db.classes.row(id) is some(class) and wanted(class) { rows.any(it => it.id == id) }
    }
}

// A week has each of its course's fields that was edited, and keeps its own of the rest.
pub spec fn has_just_edits(was: Class, class: Class, before: Terms, after: Terms) -> Bool {
  (had, has) = (was.details, class.details)
  has.day == had.day
    and has.zone == had.zone
    and has.title == (if after.title == before.title { had.title } else { after.title })
    and has.venue == (if after.venue == before.venue { had.venue } else { after.venue })
    and has.about == (if after.about == before.about { had.about } else { after.about })
    and has.time == (if after.time == before.time { had.time } else { after.time })
    and has.limits == (if after.limits == before.limits { had.limits } else { after.limits })
}

// Nobody has two choices among the open weeks of one course.
pub spec fn has_one_choice_each(db: State, now: Moment) -> Bool {
  every one_id: Text {
    every other_id: Text {
      if db.classes.row(one_id) is some(one)
          and db.classes.row(other_id) is some(other)
          and one.course_id is some(course_id)
          and is_open_week(one, course_id, now)
          and is_open_week(other, course_id, now) {
        has_no_repeats(one.signups) and one.signups.all(entry => {
          other.signups.all(it => it.dancer_id != entry.dancer_id or it.choice == entry.choice)
        })
      }
    }
  }
}

// A change of choice that reaches every open week where it's needed leaves the dancer with one.
pub proof fn changing_keeps_one_choice(
  before: State,
  after: State,
  course_id: Text,
  dancer_id: Text,
  choice: Choice,
  now: Moment,
) {
  require changes_just(
    before,
    after,
    was => is_open_week(was, course_id, now)
      and is_on(was, dancer_id)
      and choice_on(was, dancer_id) != choice,
    (was, class) => has_chosen(was, class, dancer_id, choice),
  )

  claim has_one_choice_each(after, now) or not has_one_choice_each(before, now)

  if has_one_choice_each(before, now) {
    prove every id: Text {
      if before.classes.row(id) is some(was) and is_open_week(was, course_id, now) {
        after.classes.row(id) is some(class)
          and has_no_repeats(class.signups)
          and class.signups.all(it => it.dancer_id != dancer_id or it.choice == choice)
          and promises.adds_no_others(was.signups, class.signups, dancer_id)
      }
    }
  }
}

// For a loop's invariant: the first `done` rows have changed as they should, and the rest haven't.
pub spec fn are_changed(
  before: [ClassRow],
  after: [ClassRow],
  done: Int,
  is_right: fn(Class, Class) -> Bool,
) -> Bool {
  after.size == before.size and every at in 0..before.size {
    after[at].id == before[at].id
      and if at < done {
        is_right(before[at].class, after[at].class)
      } else {
        identical(after[at].class, before[at].class)
      }
  }
}
