// The teacher's own list of who has signed up for a class.
import calls { Seen }
import fields
import server/backend { Now, Tx, User }
import ./access
import ./account
import ./dance_class { Class, Details }
import ./promises { removes_only }
import ./roster
import ./signup { Standing }
import ./state { database, State, list_of }
import ./timetable { Numbers }
import ./update_rules { reach_everyone, stay_told }
import ./updates

// `number` is 1 for the earliest sign-up on the list.
pub data Row { key dancer_id: Text, number: Int, name: Text, email: Text, standing: Standing }

pub Row is fields.Fields

pub data Register {
  details: Details,
  starts: Moment,
  is_open: Bool,
  numbers: Numbers,
  rows: List<Row>,
}

export query show(user: User, now: Now, id: Text) -> Register {
  db = database.state()
  class = access.class_to_review(db, user, id)
  var rows = List<Row>()
  for at, entry in class.signups {
    rows.push(Row {
      dancer_id: entry.dancer_id,
      number: at + 1,
      name: account.name_of(db, entry.dancer_id),
      email: database.members().get(entry.dancer_id)?.name
        else panic("an account that has been used is never removed"),
      standing: entry.standing(),
    })
  }

  Register {
    details: class.details,
    starts: class.starts,
    is_open: class.status(now) is :open,
    numbers: timetable.numbers_of(class.signups),
    rows,
  }
}

// `seen_is_in` keeps a teacher who is clearing the waiting list from taking away a place.
export mutation remove(
  user: User,
  edit db: State,
  edit tx: Tx,
  id: Text,
  dancer_id: Text,
  seen_is_in: Seen<Bool>,
) {
  claim if succeeds {
    removes_only(list_of(old db, id), list_of(db, id), dancer_id)
  }

  var class = access.class_to_manage(db, user, id, tx.now)
  at = roster.position_of(class.signups, dancer_id)
    else fail calls.invalid("They're no longer signed up for this class.")
  seen_is_in.check_unchanged(
    class.signups[at].is_in(),
    "Their place has just changed. Take a look first.",
  )
  roster.withdraw(edit class.signups, class.details.limits, at)
  updates.save_and_tell(edit db, edit tx, id, class)
}

// Takes a dancer off the list of every open class, just as its teacher would.
pub fn remove_everywhere(edit db: State, edit tx: Tx, dancer_id: Str) {
  spec before = (old db).classes
  claim every id: Text {
    is_taken_off(before.row(id), db.classes.row(id), dancer_id, (old tx).now)
  }

  claim reach_everyone(old db, db, tx.user_id, tx.now)

  ids = db.classes.keys_in(:all)
  for done, id in ids {
    invariant reach_everyone(old db, db, tx.user_id, tx.now)
    invariant every other: Text {
      if ids[..done].has(other) {
        is_taken_off(before.row(other), db.classes.row(other), dancer_id, (old tx).now)
      } else {
        identical(db.classes.row(other), before.row(other))
      }
    }

    remove_if_open(edit db, edit tx, id, dancer_id)
  }
}

fn remove_if_open(edit db: State, edit tx: Tx, id: Str, dancer_id: Str) {
  claim is_taken_off((old db).classes.row(id), db.classes.row(id), dancer_id, (old tx).now)
  claim db.classes.differs_only_at((old db).classes, id)
  claim reach_everyone(old db, db, tx.user_id, tx.now) and stay_told(old db, db, tx.now)

  var class = db.classes.get(id) else panic("a class is never removed")
  if class.status(tx.now) is not :open { return }
  at = roster.position_of(class.signups, dancer_id) else return
  roster.withdraw(edit class.signups, class.details.limits, at)
  updates.save_and_tell(edit db, edit tx, id, class)
}

// An open class has lost just this dancer, if it had them, and any other class is as it was.
pub spec fn is_taken_off(before: Class?, after: Class?, dancer_id: Str, now: Moment) -> Bool {
  if before is some(was)
      and not was.is_canceled
      and now < was.starts
      and was.signups.any(it => it.dancer_id == dancer_id) {
    after is some(class)
      and identical(class, Class { ..was, signups: class.signups })
      and promises.is_fair_removal(was.signups, class.signups, was.details.limits, dancer_id)
  } else {
    identical(after, before)
  }
}
