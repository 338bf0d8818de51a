// What the Updates screen lists, and marks as read.
import server/backend { User }
import ../share/news { DatedNews, Report }
import ./access
import ./kept_updates
import ./state { State, Update }

// The id of the single class or the course that an update is about.
pub type Topic = class(Text) | course(Text)

pub data ListedUpdate {
  key id: Text,
  topic: Topic,
  title: Text,
  report: Report,
  at: Moment,
  is_new: Bool,
}

// The newest comes first.
export query list(user: User, db: State) -> List<ListedUpdate> {
  last_read = db.last_read.get(user.id) else ""
  var listed = List<ListedUpdate>()
  for row in db.updates.all().under(user.id) {
    ((_, id, _), stored) = (row.key(), row.value())
    Update { class_id, course_id, title, news, days, at } =
      access.own(user, stored) else panic("an update is saved under its owner's id")
    if listed.last()?.id != id {
      topic = course_id.map(it => Topic.course(it)) else Topic.class(class_id)
      report: Report = if days is none { :undated(news) } else { :dated([]) }
      listed.push(ListedUpdate { id, topic, title, report, at, is_new: id > last_read })
    }

    if days is some(known) and edit listed[listed.size - 1].report is :dated(lines) {
      lines.push(DatedNews { news, days: known })
    }
  }

  listed.reversed()
}

// This takes the newest one that they were shown, so one that has come since stays new. It may
// have been replaced by then, or removed by their own switch of part.
export mutation mark_read(user: User, edit db: State, id: Text) {
  newest_read = kept_updates.ids_of(db, user.id).last_where(it => it <= id) else return
  if newest_read > (db.last_read.get(user.id) else "") { db.last_read.put(user.id, newest_read) }
}
