// Keeps each person's latest 50 updates, and only their latest change of part in each class.
import server/private_rows { Private }
import ./state { State, Update, UpdateKey }
import ./update_rules { has_no_part_change, has_update_at, stay_told }

const most_kept = 50

// The ids of a user's updates, oldest first.
pub fn ids_of(db: State, user_id: Str) -> List<Text> {
  var ids = List<Text>()
  for (_, id, _) in db.updates.all().under(user_id).keys() {
    if ids.last() != id { ids.push(id) }
  }

  ids
}

// Saves one update. A part can change any number of times, so only the latest change in each class
// or week is kept, or they would push out other news.
pub fn add(edit db: State, user_id: Str, id: Str, lines: [Update]) {
  proved require not lines.is_empty()

  claim has_update_at(db, user_id, lines[0].at) and stay_told(old db, db, lines[0].at)

  for line in lines {
    invariant spares_others(old db, db, user_id)

    if line.news is :part_changed(_) { drop_part_changes(edit db, user_id, line.class_id) }
  }

  kept = ids_of(db, user_id)
  if kept.size >= most_kept { _ = db.updates.remove_range(:under((user_id, kept[0]))) }
  for number, line in lines {
    invariant spares_others(old db, db, user_id)
    invariant number == 0
      or identical(db.updates.row((user_id, id, 0)), some(Private(user_id, lines[0])))

    db.updates.insert((user_id, id, number), Private(user_id, line))
  }
}

// Removes a dancer's changes of part in one class or week, read or not.
pub fn drop_part_changes(edit db: State, user_id: Str, class_id: Str) {
  claim has_no_part_change(db, user_id, class_id) and spares_others(old db, db, user_id)

  earlier = db.updates.all_with_key(it => it.part_changes, (user_id, class_id)).keys()
  prove earlier.all(key => key.0 == user_id)
  for key in earlier {
    invariant spares_others(old db, db, user_id)

    db.updates.remove(key)
  }
}

spec fn spares_others(before: State, after: State, user_id: Str) -> Bool {
  every key: UpdateKey {
    key.0 == user_id or identical(after.updates.row(key), before.updates.row(key))
  }
}
