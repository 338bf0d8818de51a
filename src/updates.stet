// Tells dancers and teachers what others' actions have done to their sign-ups and classes.
import server/backend { Tx, User }
import server/private_rows { Private }
import ../share/news { DatedNews, Days, News, Report }
import ./access
import ./course_mail
import ./dance_class { Class, ClassRow, Details }
import ./signup { Signup }
import ./state { State, Update, UpdateKey }
import ./update_mail
import ./update_rules { has_no_part_change, has_update_at, is_affected, reach_everyone, stay_told }

const updates_kept = 50

// The id of the single class or the course that an update is about.
pub type Topic = class(Text) | course(Text)

pub data ListedUpdate {
  key id: Text,
  topic: Topic,
  title: Text,
  report: Report,
  at: Moment,
  is_new: Bool,
}

// The newest comes first.
export query list(user: User, db: State) -> List<ListedUpdate> {
  last_read = db.last_read.get(user.id) else ""
  var listed = List<ListedUpdate>()
  for row in db.updates.all().under(user.id) {
    ((_, id, _), stored) = (row.key(), row.value())
    Update { class_id, course_id, title, news, days, at } =
      access.own(user, stored) else panic("an update is saved under its owner's id")
    if listed.last()?.id != id {
      topic = course_id.map(it => Topic.course(it)) else Topic.class(class_id)
      report: Report = if days is none { :undated(news) } else { :dated([]) }
      listed.push(ListedUpdate { id, topic, title, report, at, is_new: id > last_read })
    }

    if days is some(known) and edit listed[listed.size - 1].report is :dated(lines) {
      lines.push(DatedNews { news, days: known })
    }
  }

  listed.reversed()
}

// This takes the newest one that they were shown, so one that has come since stays new. It may
// have been replaced by then, or removed by their own switch of part.
export mutation mark_read(user: User, edit db: State, id: Text) {
  newest_read = ids_of(db, user.id).last_where(it => it <= id) else return
  if newest_read > (db.last_read.get(user.id) else "") { db.last_read.put(user.id, newest_read) }
}

// The ids of a user's updates, oldest first.
fn ids_of(db: State, user_id: Str) -> List<Text> {
  var ids = List<Text>()
  for (_, id, _) in db.updates.all().under(user_id).keys() {
    if ids.last() != id { ids.push(id) }
  }

  ids
}

// Saves a change to a class, and tells everyone whom it affects, apart from whoever made it.
pub fn save_and_tell(edit db: State, edit tx: Tx, class_id: Str, take class: Class) {
  claim db.classes.row(class_id) is some(saved) and identical(saved, class)
  claim db.classes.differs_only_at((old db).classes, class_id)
  claim reach_everyone(old db, db, tx.user_id, tx.now)

  save_all_and_tell(edit db, edit tx, [ClassRow { id: class_id, class }])
}

// The same for all the classes that one action changes, so that a course's weeks share an update.
pub fn save_all_and_tell(edit db: State, edit tx: Tx, changed: [ClassRow]) {
  proved require changed.all_distinct(it => it.id)

  claim every row in changed { identical(db.classes.row(row.id), some(row.class)) }
  claim every id: Text {
    changed.any(it => it.id == id) or identical(db.classes.row(id), (old db).classes.row(id))
  }

  claim reach_everyone(old db, db, tx.user_id, tx.now)

  var due = Map<Text, List<Update>>()
  for done, row in changed {
    invariant are_all_from(due, tx.now)
    invariant every earlier in changed[..done] {
      db.classes.row(earlier.id) is some(saved) and has_everyone(due, saved, earlier.class)
    }

    was = db.classes.get(row.id) else panic("only a saved class can change")
    add_due(edit due, was, row, tx.now)
  }

  for user_id, lines in due {
    invariant every told_id: Text {
      if due.has(told_id) and not _rest.has(told_id) and told_id != tx.user_id {
        has_update_at(db, told_id, tx.now)
      }
    }

    if user_id != tx.user_id { tell(edit db, edit tx, user_id, lines) }
  }

  for done, row in changed {
    invariant every put in changed[..done] { identical(db.classes.row(put.id), some(put.class)) }
    invariant every id: Text {
      changed[..done].any(it => it.id == id)
        or identical(db.classes.row(id), (old db).classes.row(id))
    }

    db.classes.put(row.id, row.class)
  }
}

spec fn are_all_from(due: Map<Text, List<Update>>, now: Moment) -> Bool {
  every _, lines in due { not lines.is_empty() and lines.all(it => it.at == now) }
}

spec fn has_everyone(due: Map<Text, List<Update>>, was: Class, class: Class) -> Bool {
  every user_id: Text { due.has(user_id) or not is_affected(user_id, was, class) }
}

spec fn only_grows(
  before: Map<Text, List<Update>>,
  after: Map<Text, List<Update>>,
  now: Moment,
) -> Bool {
  (are_all_from(after, now) or not are_all_from(before, now))
    and every user_id: Text { after.has(user_id) or not before.has(user_id) }
}

// Adds what each person has to hear about one class, under their id.
fn add_due(edit due: Map<Text, List<Update>>, was: Class, row: ClassRow, now: Moment) {
  claim only_grows(old due, due, now) and has_everyone(due, was, row.class)

  add_news(edit due, was.teacher_id, news_for_all(was, row.class), was, row, now)
  for done, entry in was.signups {
    invariant only_grows(old due, due, now)
    invariant every user_id: Text {
      if (user_id == was.teacher_id and not news_for_all(was, row.class).is_empty())
          or (is_affected(user_id, was, row.class)
            and was.signups[..done].any(it => it.dancer_id == user_id)) {
        due.has(user_id)
      }
    }

    add_news(edit due, entry.dancer_id, news_for(entry, was, row.class), was, row, now)
  }
}

fn add_news(
  edit due: Map<Text, List<Update>>,
  user_id: Str,
  all_news: [News],
  was: Class,
  row: ClassRow,
  at: Moment,
) {
  claim only_grows(old due, due, at) and (due.has(user_id) or all_news.is_empty())

  if all_news.is_empty() { return }
  Details { title, day, .. } = row.class.details
  days = Days { day, former_day: was.details.day }
  lines = all_news.map(news => Update {
    class_id: row.id,
    course_id: was.course_id,
    title,
    news,
    days,
    at,
  })

  due.get_or_insert(user_id, []).append(lines)
}

fn news_for_all(was: Class, class: Class) -> List<News> {
  if class.is_canceled { return [:canceled] }
  if class.schedule() != was.schedule() { [:moved] } else { [] }
}

fn news_for(entry: Signup, was: Class, class: Class) -> List<News> {
  current = class.signups.first_where(it => it.dancer_id == entry.dancer_id) else return [:removed]
  var news = news_for_all(was, class)
  if current.part is some(part) and entry.part != part {
    news.push(if entry.is_waiting() { :admitted(part) } else { :part_changed(part) })
  }

  news
}

// Each thing that happened in a single class is an update, and so is all that happened in a course.
fn tell(edit db: State, edit tx: Tx, user_id: Str, due: [Update]) {
  proved require due.all(it => it.at == tx.now)

  claim due.is_empty() or has_update_at(db, user_id, tx.now)
  claim stay_told(old db, db, tx.now)

  var courses_told = Set<Text>()
  for done, update in due {
    invariant stay_told(old db, db, tx.now)
    invariant if done == 0 { courses_told.size == 0 } else { has_update_at(db, user_id, tx.now) }

    if update.course_id is some(course_id) {
      if courses_told.has(course_id) { continue }
      courses_told.add(course_id)
      lines = due.filter(it => it.course_id == course_id)
      course_mail.queue(edit tx, user_id, course_id, lines)
      keep(edit db, user_id, tx.new_id(), lines)
    } else {
      update_mail.queue(edit tx, user_id, update)
      keep(edit db, user_id, tx.new_id(), [update])
    }
  }
}

// Saves one update. A part can change any number of times, so only the latest change in each class
// or week is kept, or they would push out other news.
fn keep(edit db: State, user_id: Str, id: Str, lines: [Update]) {
  proved require not lines.is_empty()

  claim has_update_at(db, user_id, lines[0].at) and stay_told(old db, db, lines[0].at)

  for line in lines {
    invariant spares_others(old db, db, user_id)

    if line.news is :part_changed(_) { drop_part_changes(edit db, user_id, line.class_id) }
  }

  kept = ids_of(db, user_id)
  if kept.size >= updates_kept { _ = db.updates.remove_range(:under((user_id, kept[0]))) }
  for number, line in lines {
    invariant spares_others(old db, db, user_id)
    invariant number == 0
      or identical(db.updates.row((user_id, id, 0)), some(Private(user_id, lines[0])))

    db.updates.insert((user_id, id, number), Private(user_id, line))
  }
}

// Removes a dancer's changes of part in one class or week, read or not.
pub fn drop_part_changes(edit db: State, user_id: Str, class_id: Str) {
  claim has_no_part_change(db, user_id, class_id) and spares_others(old db, db, user_id)

  earlier = db.updates.all_with_key(it => it.part_changes, (user_id, class_id)).keys()
  prove earlier.all(key => key.0 == user_id)
  for key in earlier {
    invariant spares_others(old db, db, user_id)

    db.updates.remove(key)
  }
}

spec fn spares_others(before: State, after: State, user_id: Str) -> Bool {
  every key: UpdateKey {
    key.0 == user_id or identical(after.updates.row(key), before.updates.row(key))
  }
}
