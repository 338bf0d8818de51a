// Proves that a class's page doesn't give away the names on its list. Nothing calls this code.
import server/backend { Now, User }
import ./class_page
import ./roles { Role }
import ./state { State, UserName }

type Reply<T, E> = shown(T) | refused(E)

fn reply_to<T, E>(ask: fn() -> T fails E) -> Reply<T, E> {
  :shown(ask() catch refusal { return :refused(refusal) })
}

// To someone who has nothing to do with a class, its page is the same whatever anyone but its
// teacher is called.
pub fn page_hides_names(
  edit db: State,
  user: User,
  now: Now,
  class_id: Text,
  person_id: Text,
  other_name: UserName,
) -> ProofOnly<Bool> fails nothing {
  claim result

  // This doesn't ask access.stet, or a slip there would change the rule along with the code.
  if db.classes.get(class_id) is some(class) {
    is_insider = user.role >= Role.admin.rank()
      or (user.role >= Role.teacher.rank() and user.id == class.teacher_id)
      or class.signups.any(it => it.dancer_id == user.id)
    if is_insider or person_id == class.teacher_id { return proof_only(true) }
  }

  before = reply_to(() => class_page.show(user, now, db, class_id))
  db.names.put(person_id, other_name)
  after = reply_to(() => class_page.show(user, now, db, class_id))
  proof_only(identical(before, after))
}
