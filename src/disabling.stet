// What disabling an account does to its sign-ups. people.stet does the rest.
import server/backend { Tx }
import ./class_promises { changes_just, has_left, is_on, is_open }
import ./dance_class { ClassRow }
import ./roster
import ./state { State }
import ./telling
import ./update_rules { reach_everyone }

// Takes a dancer off the list of every open class, just as its teacher would.
pub fn remove_everywhere(edit db: State, edit tx: Tx, dancer_id: Str) {
  spec before = (old db).classes
  claim changes_just(
    old db,
    db,
    was => is_open(was, (old tx).now) and is_on(was, dancer_id),
    (was, class) => has_left(was, class, dancer_id),
  )
  claim reach_everyone(old db, db, tx.user_id, tx.now)

  var changed = List<ClassRow>()
  ids = db.classes.keys_in(:all)
  for done, id in ids {
    invariant changed.all_distinct(it => it.id)
    invariant every row in changed {
      ids[..done].has(row.id)
        and before.row(row.id) is some(was)
        and is_open(was, tx.now)
        and is_on(was, dancer_id)
        and has_left(was, row.class, dancer_id)
    }

    invariant every other in ids[..done] {
      if before.row(other) is some(was) and is_open(was, tx.now) and is_on(was, dancer_id) {
        changed.any(it => it.id == other)
      }
    }

    var class = db.classes.get(id) else panic("a class is never removed")
    if class.status(tx.now) is not :open { continue }
    at = roster.position_of(class.signups, dancer_id) else continue
    roster.withdraw(edit class.signups, class.details.limits, at)
    changed.push(ClassRow { id, class })
  }

  telling.save_all_and_tell(edit db, edit tx, changed)
}
