// What a teacher does with her classes.
import calls { Edit, Seen }
import text_search
import tzdata
import zone
import server/backend { Now, Staff, Tx, User }
import ./access
import ./admission
import ./class_promises { is_revised }
import ./dance_class { Class, Details }
import ./limits { Limits }
import ./promises { only_admits }
import ./signup { headcount }
import ./state { State, list_of }
import ./telling
import ./weeks

// Returns the new class's id.
export mutation post(_: Staff, edit db: State, edit tx: Tx, details: Details) -> Text {
  check_limits(details.limits)
  starts = future_start(details, tx.now)
  id = tx.new_id()
  db.classes.insert(id, Class { teacher_id: tx.user_id, details, starts })
  id
}

// What the form for editing a class begins from.
export query to_edit(user: User, now: Now, db: State, id: Text) -> Details {
  access.class_to_manage(db, user, id, now).details
}

// What the form for a new class begins from: nothing, or the class to repeat, a week later.
export query to_post(staff: Staff, db: State, repeated_id: Text?) -> Details? {
  earlier = access.class_to_see(db, User.of_staff(staff), try repeated_id).details
  Details { ..earlier, day: earlier.day.plus_days(7) else earlier.day }
}

export mutation update(
  user: User,
  edit db: State,
  edit tx: Tx,
  id: Text,
  change: Edit<Details>,
) -> Details {
  claim if succeeds { only_admits(list_of(old db, id), list_of(db, id)) }

  var class = access.class_to_manage(db, user, id, tx.now)
  details = change.over(class.details)
  Details { day, time, venue, .. } = details
  if details != (Details { ..class.details, day, time, venue }) {
    weeks.check_single(class, "Only the day, time and venue can be changed for one week.")
  }

  check_limits(details.limits)
  revise(edit class, details, tx.now) catch e { fail weeks.refused_by(class, e) }
  telling.save_and_tell(edit db, edit tx, id, class)
  details
}

// Looser limits let waiting dancers in at once. Tighter ones cost nobody their place.
pub fn revise(edit class: Class, details: Details, now: Moment) {
  claim if succeeds {
    is_revised(old class, class) and identical(class.details, details)
  }

  taken = headcount(class.signups)
  if details.limits.size < taken {
    fail calls.invalid("{taken} dancers are already in, so it needs at least {taken} places.")
  }

  class.starts = future_start(details, now)
  class.details = details
  admission.settle(edit class.signups, details.limits)
}

export mutation cancel(user: User, edit db: State, edit tx: Tx, id: Text, seen: Seen<Details>) {
  class = access.class_to_manage(db, user, id, tx.now)
  seen.check_unchanged(class.details) catch e { fail weeks.refused_by(class, e) }
  telling.save_and_tell(edit db, edit tx, id, Class { ..class, is_canceled: true })
}

// The first few time zones whose names have these words.
export query find_zones(_: Staff, words: Text) -> List<Text> {
  wanted = text_search.fold(words.trim().replace(" ", "_"))
  var found = tzdata.names().filter(name => text_search.fold(name).contains(wanted))
  found.truncate(20)
  found
}

pub fn check_limits(limits: Limits) {
  if limits.max_imbalance == 0 and limits.size % 2 == 1 {
    fail calls.invalid("With no imbalance allowed, the number of places has to be even.")
  }
}

pub fn clocks_of(details: Details) -> zone.Zone {
  tzdata.load(details.zone)
    else fail calls.invalid("Choose a time zone from the list.", field: "zone")
}

pub fn future_start(details: Details, now: Moment) -> Moment {
  clocks = clocks_of(details)
  starts = match clocks.to_moment(zone.LocalTime { date: details.day, time: details.time }) {
    :unique(moment) | :ambiguous(moment, _) => moment
    :skipped(..) => fail calls.invalid("The clocks skip that time on that day.", field: "time")
  }

  if starts <= now {
    fail calls.invalid("That time has already passed.", field: "day")
  }

  starts
}
