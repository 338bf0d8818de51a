// Works out who has to hear of a change to a class, and gives them their updates and mail.
import server/backend { Tx }
import ../share/news { Days, News }
import ./course_mail
import ./dance_class { Class, ClassRow, Details }
import ./kept_updates
import ./signup { Signup }
import ./state { State, Update }
import ./update_mail
import ./update_rules { has_update_at, is_affected, reach_everyone, stay_told }

// Saves a change to a class, and tells everyone whom it affects, apart from whoever made it.
pub fn save_and_tell(edit db: State, edit tx: Tx, class_id: Str, take class: Class) {
  claim db.classes.row(class_id) is some(saved) and identical(saved, class)
  claim db.classes.differs_only_at((old db).classes, class_id)
  claim reach_everyone(old db, db, tx.user_id, tx.now)

  save_all_and_tell(edit db, edit tx, [ClassRow { id: class_id, class }])
}

// The same for all the classes that one action changes, so that a course's weeks share an update.
pub fn save_all_and_tell(edit db: State, edit tx: Tx, changed: [ClassRow]) {
  proved require changed.all_distinct(it => it.id)

  claim every row in changed { identical(db.classes.row(row.id), some(row.class)) }
  claim every id: Text {
    changed.any(it => it.id == id) or identical(db.classes.row(id), (old db).classes.row(id))
  }

  claim reach_everyone(old db, db, tx.user_id, tx.now)

  var due = Map<Text, List<Update>>()
  for done, row in changed {
    invariant are_all_from(due, tx.now)
    invariant every earlier in changed[..done] {
      db.classes.row(earlier.id) is some(saved) and has_everyone(due, saved, earlier.class)
    }

    was = db.classes.get(row.id) else panic("only a saved class can change")
    add_due(edit due, was, row, tx.now)
  }

  for user_id, lines in due {
    invariant every told_id: Text {
      if due.has(told_id) and not _rest.has(told_id) and told_id != tx.user_id {
        has_update_at(db, told_id, tx.now)
      }
    }

    if user_id != tx.user_id { tell(edit db, edit tx, user_id, lines) }
  }

  for done, row in changed {
    invariant every put in changed[..done] { identical(db.classes.row(put.id), some(put.class)) }
    invariant every id: Text {
      changed[..done].any(it => it.id == id)
        or identical(db.classes.row(id), (old db).classes.row(id))
    }

    db.classes.put(row.id, row.class)
  }
}

spec fn are_all_from(due: Map<Text, List<Update>>, now: Moment) -> Bool {
  every _, lines in due { not lines.is_empty() and lines.all(it => it.at == now) }
}

spec fn has_everyone(due: Map<Text, List<Update>>, was: Class, class: Class) -> Bool {
  every user_id: Text { due.has(user_id) or not is_affected(user_id, was, class) }
}

spec fn only_grows(
  before: Map<Text, List<Update>>,
  after: Map<Text, List<Update>>,
  now: Moment,
) -> Bool {
  (are_all_from(after, now) or not are_all_from(before, now))
    and every user_id: Text { after.has(user_id) or not before.has(user_id) }
}

// Adds what each person has to hear about one class, under their id.
fn add_due(edit due: Map<Text, List<Update>>, was: Class, row: ClassRow, now: Moment) {
  claim only_grows(old due, due, now) and has_everyone(due, was, row.class)

  add_news(edit due, was.teacher_id, news_for_all(was, row.class), was, row, now)
  for done, entry in was.signups {
    invariant only_grows(old due, due, now)
    invariant every user_id: Text {
      if (user_id == was.teacher_id and not news_for_all(was, row.class).is_empty())
          or (is_affected(user_id, was, row.class)
            and was.signups[..done].any(it => it.dancer_id == user_id)) {
        due.has(user_id)
      }
    }

    add_news(edit due, entry.dancer_id, news_for(entry, was, row.class), was, row, now)
  }
}

fn add_news(
  edit due: Map<Text, List<Update>>,
  user_id: Str,
  all_news: [News],
  was: Class,
  row: ClassRow,
  at: Moment,
) {
  claim only_grows(old due, due, at) and (due.has(user_id) or all_news.is_empty())

  if all_news.is_empty() { return }
  Details { title, day, .. } = row.class.details
  days = Days { day, former_day: was.details.day }
  lines = all_news.map(news => Update {
    class_id: row.id,
    course_id: was.course_id,
    title,
    news,
    days,
    at,
  })

  due.get_or_insert(user_id, []).append(lines)
}

fn news_for_all(was: Class, class: Class) -> List<News> {
  if class.is_canceled { return [:canceled] }
  if class.schedule() != was.schedule() { [:moved] } else { [] }
}

fn news_for(entry: Signup, was: Class, class: Class) -> List<News> {
  current = class.signups.first_where(it => it.dancer_id == entry.dancer_id) else return [:removed]
  var news = news_for_all(was, class)
  if current.part is some(part) and entry.part != part {
    news.push(if entry.is_waiting() { :admitted(part) } else { :part_changed(part) })
  }

  news
}

// Each thing that happened in a single class is an update, and so is all that happened in a course.
fn tell(edit db: State, edit tx: Tx, user_id: Str, due: [Update]) {
  proved require due.all(it => it.at == tx.now)

  claim due.is_empty() or has_update_at(db, user_id, tx.now)
  claim stay_told(old db, db, tx.now)

  var courses_told = Set<Text>()
  for done, update in due {
    invariant stay_told(old db, db, tx.now)
    invariant if done == 0 { courses_told.size == 0 } else { has_update_at(db, user_id, tx.now) }

    if update.course_id is some(course_id) {
      if courses_told.has(course_id) { continue }
      courses_told.add(course_id)
      lines = due.filter(it => it.course_id == course_id)
      course_mail.queue(edit tx, user_id, course_id, lines)
      kept_updates.add(edit db, user_id, tx.new_id(), lines)
    } else {
      update_mail.queue(edit tx, user_id, update)
      kept_updates.add(edit db, user_id, tx.new_id(), [update])
    }
  }
}
