// Tells dancers and teachers what others' actions have done to their sign-ups and classes.
import calls
import server/backend { Tx, User }
import server/private_rows { Private }
import ../share/news { News }
import ./access
import ./dance_class { Class }
import ./signup { Signup }
import ./state { State, Update }
import ./update_mail
import ./update_rules { has_update_at, is_affected, reach_everyone, stay_told }

const updates_kept = 50

pub data ListedUpdate {
  key id: Text,
  class_id: Text,
  title: Text,
  news: News,
  at: Moment,
  is_new: Bool,
}

// The newest comes first.
export query list(user: User, db: State) -> List<ListedUpdate> {
  last_read = db.last_read.get(user.id) else ""
  var listed = List<ListedUpdate>()
  for row in db.updates.all().under(user.id).reversed() {
    ((_, id), stored) = (row.key(), row.value())
    Update { class_id, title, news, at } =
      access.own(user, stored) else panic("an update is saved under its owner's id")
    listed.push(ListedUpdate { is_new: id > last_read, id, class_id, title, news, at })
  }

  listed
}

// This takes the newest one that they were shown, so one that has come since stays new. It may
// have been replaced by then, which only a later one can do.
export mutation mark_read(user: User, edit db: State, id: Text) {
  kept = db.updates.all().under(user.id).keys().map(key => key.1)
  if kept.all(it => it < id) { fail calls.not_found("There's no such update.") }
  newest_read = kept.last_where(it => it <= id) else return
  if newest_read > (db.last_read.get(user.id) else "") { db.last_read.put(user.id, newest_read) }
}

// Saves a change to a class, and tells everyone whom it affects, apart from whoever made it.
pub fn save_and_tell(edit db: State, edit tx: Tx, class_id: Str, take class: Class) {
  claim db.classes.row(class_id) is some(saved) and identical(saved, class)
  claim db.classes.differs_only_at((old db).classes, class_id)
  claim reach_everyone(old db, db, tx.user_id, tx.now) and stay_told(old db, db, tx.now)

  was = db.classes.get(class_id) else panic("only a saved class can change")
  title = class.details.title
  tell(edit db, edit tx, was.teacher_id, class_id, title, news_for_all(was, class))
  for done, entry in was.signups {
    invariant stay_told(old db, db, tx.now)
    invariant every user_id: Text {
      if user_id != tx.user_id
          and ((user_id == was.teacher_id and not news_for_all(was, class).is_empty())
            or (is_affected(user_id, was, class)
              and was.signups[..done].any(it => it.dancer_id == user_id))) {
        has_update_at(db, user_id, tx.now)
      }
    }

    tell(edit db, edit tx, entry.dancer_id, class_id, title, news_for(entry, was, class))
  }

  db.classes.put(class_id, class)
}

fn news_for_all(was: Class, class: Class) -> List<News> {
  if class.is_canceled { return [:canceled] }
  if class.schedule() != was.schedule() { [:moved] } else { [] }
}

fn news_for(entry: Signup, was: Class, class: Class) -> List<News> {
  current = class.signups.first_where(it => it.dancer_id == entry.dancer_id) else return [:removed]
  var news = news_for_all(was, class)
  if current.part is some(part) and entry.part != part {
    news.push(if entry.is_waiting() { :admitted(part) } else { :part_changed(part) })
  }

  news
}

fn tell(edit db: State, edit tx: Tx, user_id: Str, class_id: Str, title: Str, all_news: [News]) {
  claim user_id == tx.user_id or all_news.is_empty() or has_update_at(db, user_id, tx.now)
  claim stay_told(old db, db, tx.now)

  if user_id == tx.user_id { return }
  for done, news in all_news {
    invariant stay_told(old db, db, tx.now) and (done == 0 or has_update_at(db, user_id, tx.now))

    update_mail.queue(edit tx, user_id, class_id, news)
    keep(edit db, user_id, tx.new_id(), Update { class_id, title, news, at: tx.now })
  }
}

// A part can change any number of times, so only the latest change is kept, or they would push out
// other news.
fn keep(edit db: State, user_id: Str, id: Str, take update: Update) {
  claim has_update_at(db, user_id, update.at) and stay_told(old db, db, update.at)

  if update.news is :part_changed(_) {
    earlier = db.updates.all_with_key(it => it.part_changes, (user_id, update.class_id)).keys()
    prove earlier.all(key => key.0 == user_id)
    for key in earlier {
      invariant spares_others(old db, db, user_id)

      db.updates.remove(key)
    }
  }

  if db.updates.count_under(user_id) >= updates_kept {
    for oldest in db.updates.all().under(user_id).limit(1).keys() {
      invariant spares_others(old db, db, user_id)

      db.updates.remove(oldest)
    }
  }

  db.updates.insert((user_id, id), Private(user_id, update))
  prove spares_others(old db, db, user_id)
}

spec fn spares_others(before: State, after: State, user_id: Str) -> Bool {
  every other_id: Text {
    every id: Text {
      other_id == user_id
        or identical(after.updates.row((other_id, id)), before.updates.row((other_id, id)))
    }
  }
}
