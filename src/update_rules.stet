// Who has to be told of a change to a class. `State.rules` applies this to every change. It shares
// no code with updates.stet, so that one slip can't change both.
import server/private_rows { Private }
import server/saved_state { Tx }
import ../share/news { News }
import ./dance_class { Class }
import ./signup { Signup }
import ./state { State, Update }

const all_news: List<News> = [
  :admitted(:lead), :admitted(:follow), :part_changed(:lead), :part_changed(:follow),
  :removed, :moved, :canceled,
]

// Apart from whoever made the change, everyone has a new update for each thing that it did to them.
pub fn say_what_happened(before: State, after: State, tx: Tx) -> Bool {
  after.classes.all_changes(before.classes, (class_id, old_class, new_class) => {
    was = old_class else return true
    class = new_class else Class { ..was, is_canceled: true }
    people = was.signups.map(it => copy it.dancer_id) + [was.teacher_id]
    people.all(user_id => {
      due = all_news.filter(news => user_id != tx.user_id and is_due(news, user_id, was, class))
      due.all(news => {
        update = Update { class_id, title: class.details.title, news, at: tx.now }
        was_given(before, after, user_id, update)
      })
    })
  })
}

fn is_due(news: News, user_id: Str, was: Class, class: Class) -> Bool {
  (had, has) = (signup_of(user_id, was), signup_of(user_id, class))
  is_expected = user_id == was.teacher_id or (had is not none and has is not none)
  is_moved = class.starts != was.starts or class.details.venue != was.details.venue
  match news {
    :admitted(part) => had?.is_waiting() == true and has?.part == part
    :part_changed(part) => had?.part == part.other() and has?.part == part
    :removed => had is not none and has is none
    :moved => is_expected and is_moved and not class.is_canceled
    :canceled => is_expected and class.is_canceled
  }
}

fn signup_of(user_id: Str, class: Class) -> Signup? {
  class.signups.first_where(it => it.dancer_id == user_id)
}

// Only 50 are kept, even if one change gives someone more.
fn was_given(before: State, after: State, user_id: Str, update: Update) -> Bool {
  var added = 0
  for row in after.updates.all().under(user_id).reversed() {
    if before.updates.has(row.key()) { break }
    if row.value() == Private(user_id, update) { return true }
    added += 1
  }

  added >= 50
}
