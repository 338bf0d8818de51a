// Proves that the page of a class or a course doesn't give away the names on a list. Nothing calls
// this code.
import server/backend { Now, User }
import ./class_page
import ./course_page
import ./roles { Role }
import ./state { State, UserName }

type Reply<T, E> = shown(T) | refused(E)

fn reply_to<T, E>(ask: fn() -> T fails E) -> Reply<T, E> {
  :shown(ask() catch refusal { return :refused(refusal) })
}

// To someone who has nothing to do with a class, its page is the same whatever anyone but its
// teacher is called.
pub fn page_hides_names(
  edit db: State,
  user: User,
  now: Now,
  class_id: Text,
  person_id: Text,
  other_name: UserName,
) -> ProofOnly<Bool> fails nothing {
  claim result

  // This doesn't ask access.stet, or a slip there would change the rule along with the code.
  if db.classes.get(class_id) is some(class) {
    is_insider = user.role >= Role.admin.rank()
      or (user.role >= Role.teacher.rank() and user.id == class.teacher_id)
      or class.signups.any(it => it.dancer_id == user.id)
    if is_insider or person_id == class.teacher_id { return proof_only(true) }
  }

  before = reply_to(() => class_page.show(user, now, db, class_id))
  db.names.put(person_id, other_name)
  after = reply_to(() => class_page.show(user, now, db, class_id))
  proof_only(identical(before, after))
}

// To anyone at all, a course's page is the same whatever anyone who teaches no class is called.
pub fn course_page_hides_names(
  edit db: State,
  user: User,
  now: Now,
  course_id: Text,
  person_id: Text,
  other_name: UserName,
) -> ProofOnly<Bool> fails nothing {
  proved require every id: Text { db.classes.row(id)?.teacher_id != person_id }

  claim result

  before = reply_to(() => course_page.show(user, now, db, course_id))
  db.names.put(person_id, other_name)
  after = reply_to(() => course_page.show(user, now, db, course_id))
  proof_only(identical(before, after))
}
