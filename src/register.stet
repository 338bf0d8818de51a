// The teacher's own list of who has signed up for a class.
import calls { Seen }
import fields
import server/backend { Now, Tx, User }
import ../share/standing { Standing }
import ./access
import ./account
import ./class_promises { has_left }
import ./class_summary { Numbers }
import ./dance_class { Class, Details }
import ./promises { removes_only }
import ./roster
import ./state { database, State, list_of }
import ./telling
import ./weeks

// `number` is 1 for the earliest sign-up on the list.
pub data Row { key dancer_id: Text, number: Int, name: Text, email: Text, standing: Standing }

pub Row is fields.Fields

pub data Register {
  details: Details,
  starts: Moment,
  is_open: Bool,
  course_id: Text?,
  numbers: Numbers,
  rows: List<Row>,
}

export query show(user: User, now: Now, id: Text) -> Register {
  db = database.state()
  class = access.class_to_review(db, user, id)
  var rows = List<Row>()
  for at, entry in class.signups {
    rows.push(Row {
      dancer_id: entry.dancer_id,
      number: at + 1,
      name: account.name_of(db, entry.dancer_id),
      email: email_of(entry.dancer_id),
      standing: entry.standing(),
    })
  }

  Register {
    details: class.details,
    starts: class.starts,
    is_open: class.status(now) is :open,
    course_id: class.course_id,
    numbers: class_summary.numbers_of(class.signups),
    rows,
  }
}

pub fn email_of(dancer_id: Str) -> Text {
  database.members().get(dancer_id)?.name
    else panic("an account that has been used is never removed")
}

export mutation remove(
  user: User,
  edit db: State,
  edit tx: Tx,
  id: Text,
  dancer_id: Text,
  seen_is_in: Seen<Bool>,
) {
  claim if succeeds {
    removes_only(list_of(old db, id), list_of(db, id), dancer_id)
  }

  var class = access.class_to_manage(db, user, id, tx.now)
  weeks.check_single(class, "Remove them from the whole course, and not from one week.")
  take_off(edit class, dancer_id, seen_is_in)
  telling.save_and_tell(edit db, edit tx, id, class)
}

// `seen_is_in` keeps a teacher who is clearing the waiting list from taking away a place.
pub fn take_off(edit class: Class, dancer_id: Str, seen_is_in: Seen<Bool>) {
  claim if succeeds { has_left(old class, class, dancer_id) }

  at = roster.position_of(class.signups, dancer_id)
    else fail calls.invalid("They're no longer signed up for this class.")
  seen_is_in.check_unchanged(
    class.signups[at].is_in(),
    "Their place has just changed. Take a look first.",
  )
  roster.withdraw(edit class.signups, class.details.limits, at)
}
