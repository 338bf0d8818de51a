// Who has to be told of a change to a class. `State.rules` applies this to every change. It shares
// no code with telling.stet, so that one slip can't change both.
import server/private_rows { Private }
import server/saved_state { Tx }
import ../share/news { Days, News }
import ./dance_class { Class }
import ./signup { Signup }
import ./state { State, Update, UpdateKey }

const all_news: List<News> = [
  :admitted(:lead), :admitted(:follow), :part_changed(:lead), :part_changed(:follow),
  :removed, :moved, :canceled,
]

// Apart from whoever made the change, everyone has a new update for each thing that it did to them.
pub fn say_what_happened(before: State, after: State, tx: Tx) -> Bool {
  after.classes.all_changes(before.classes, (class_id, old_class, new_class) => {
    was = old_class else return true
    class = or_canceled(new_class, was)
    (course_id, title) = (class.course_id, class.details.title)
    days = Days { day: class.details.day, former_day: was.details.day }
    people = was.signups.map(it => copy it.dancer_id) + [was.teacher_id]
    people.all(user_id => {
      user_id == tx.user_id or news_due(user_id, was, class).all(news => {
        update = Update { class_id, course_id, title, news, days, at: tx.now }
        was_given(before, after, user_id, update)
      })
    })
  })
}

// The part of that rule which is proved: each of them has an update from the moment of the change.
// A proof doesn't know that ids sort by age, so it can't tell which ones the limit of 50 keeps.
pub spec fn reach_everyone(before: State, after: State, actor_id: Str, now: Moment) -> Bool {
  every class_id: Text {
    every user_id: Text {
      if before.classes.row(class_id) is some(was)
          and user_id != actor_id
          and is_affected(user_id, was, or_canceled(after.classes.row(class_id), was)) {
        has_update_at(after, user_id, now)
      }
    }
  }
}

pub spec fn is_affected(user_id: Str, was: Class, class: Class) -> Bool {
  not news_due(user_id, was, class).is_empty()
}

pub spec fn has_update_at(db: State, user_id: Text, now: Moment) -> Bool {
  any id: Text {
    any update: Update {
      update.at == now
        and identical(db.updates.row((user_id, id, 0)), some(Private(user_id, update)))
    }
  }
}

// Whoever has been told of a change stays told, whatever later updates replace or push out.
pub spec fn stay_told(before: State, after: State, now: Moment) -> Bool {
  every user_id: Text {
    has_update_at(after, user_id, now) or not has_update_at(before, user_id, now)
  }
}

// None of this dancer's updates gives a change of part in this class or week.
pub spec fn has_no_part_change(db: State, user_id: Text, class_id: Text) -> Bool {
  every key: UpdateKey {
    every update: Update {
      if key.0 == user_id and identical(db.updates.row(key), some(Private(user_id, update))) {
        update.class_id != class_id or update.news is not :part_changed(_)
      }
    }
  }
}

// A class that has been removed counts as canceled.
fn or_canceled(saved: Class?, was: Class) -> Class { saved else Class { ..was, is_canceled: true } }

fn news_due(user_id: Str, was: Class, class: Class) -> List<News> {
  (had, has) = (signup_of(user_id, was), signup_of(user_id, class))
  is_expected = user_id == was.teacher_id or (had is not none and has is not none)
  is_moved = class.starts != was.starts or class.details.venue != was.details.venue
  all_news.filter(news => match news {
    :admitted(part) => had?.is_waiting() == true and has?.part == part
    :part_changed(part) => had?.part == part.other() and has?.part == part
    :removed => had is not none and has is none
    :moved => is_expected and is_moved and not class.is_canceled
    :canceled => is_expected and class.is_canceled and not was.is_canceled
  })
}

fn signup_of(user_id: Str, class: Class) -> Signup? {
  class.signups.first_where(it => it.dancer_id == user_id)
}

// Only 50 are kept, even if one change gives someone more.
fn was_given(before: State, after: State, user_id: Str, update: Update) -> Bool {
  var added = Set<Text>()
  for row in after.updates.all().under(user_id).reversed() {
    if before.updates.has(row.key()) { break }
    if row.value() == Private(user_id, update) { return true }
    added.add(row.key().1)
  }

  added.size >= 50
}
