// What the server saves, and the rules that it follows. Rows are held in memory, and each change is
// synced to a log on disk before the reply is sent.
import server/members
import server/private_rows { Private }
import server/saved_state
import server/store
import ../share/news { News }
import ./dance_class { Class }
import ./promises
import ./roles { Role }
import ./signup { headcount }

// A form shows the message that follows each `where`.
pub type UserName = Text
  where not it.is_blank() and it.char_count() <= 100, "Enter a name of up to 100 characters."

// `person` has the teacher and each dancer who is listed, with the time that the class starts.
pub data ClassIndexes { starts: store.Index<Moment>, person: store.Index<(Text, Moment)> }

pub ClassIndexes is store.Indexes<Text, Class> {
  fn add_keys(edit self, _id: Text, class: Class) {
    @starts.add(class.starts)
    @person.add((class.teacher_id, class.starts))
    for entry in class.signups { @person.add((entry.dancer_id, class.starts)) }
  }
}

// Something that a dancer has been told about a class, with its title at the time.
pub data Update { class_id: Text, title: Text, news: News, at: Moment }

pub type State {
  // By user id. Show these to others, and not email addresses.
  pub names: store.Table<Text, UserName> = store.Table(),
  pub classes: store.Table<Text, Class, store.InMemory, ClassIndexes> = store.Table(),

  // The key is the dancer's id and then the update's, which sorts after earlier ones.
  pub updates: store.Table<(Text, Text), Private<Update>> = store.Table(),
  pub last_read: store.Table<Text, Text> = store.Table(),  // an update's id, by dancer
}

pub State is store.Tables

pub const database = saved_state.Database<State>.new()

// Users sign in with an email address that they've shown is theirs. Their session is in a cookie.
pub const store_options: saved_state.Options = saved_state.Options {
  members: members.Options {
    token_transport: :cookie,
    names: :confirmed_emails,
    // So that an admin who leaves can be removed by another. Any admin can then demote or disable
    // the rest, so say that in your README.
    top_role: Role.admin.rank(),
  },
}

pub State is saved_state.Stored {
  keeps_members = true
  keeps_jobs = true
  staff_role = Role.teacher.rank()  // The lowest rank for an export that takes `Staff`.

  // This runs after every change, whichever mutation, job or sign-up made it. If a rule is broken,
  // nothing is saved. state.tests breaks each of them on purpose.
  fn rules(before: State, after: State, edit tx: saved_state.Tx) {
    // A new table won't compile until it's listed here. Give it a rule, or write `name: _`.
    State { names, classes, updates: _, last_read } = after

    only_own_name = names.all_changes(before.names, (member_id, _, _) => member_id == tx.user_id)
    tx.guard_rule(
      "only staff can set someone else's name",
      only_own_name or tx.role >= Role.teacher.rank(),
    )

    only_own_mark =
      last_read.all_changes(before.last_read, (dancer_id, _, _) => dancer_id == tx.user_id)
    tx.guard_rule("only a dancer marks their updates as read", only_own_mark)

    by_teachers = classes.all_new_values(
      before.classes,
      class => class.teacher_id,
      id => id == tx.user_id and tx.role >= Role.teacher.rank(),
    )
    kept_by_teachers = tx.keeps_rule("only a teacher posts a class, in her own name", by_teachers)
    proved require kept_by_teachers

    (user_id, now, is_admin) = (copy tx.user_id, tx.now, tx.role >= Role.admin.rank())

    by_its_teacher = all_edits(before, after, (was, class) => {
      is_admin or was.teacher_id == user_id or Class { ..class, signups: was.signups } == was
    })

    tx.guard_rule("only its teacher or an admin edits or cancels a class", by_its_teacher)

    only_while_open =
      classes.all_old_rows(before.classes, was => not was.is_canceled and now < was.starts)
    tx.guard_rule("nothing changes once a class has started or been canceled", only_while_open)

    places_are_kept = all_edits(before, after, (was, class) => {
      is_admin
        or was.teacher_id == user_id
        or promises.keeps_others(was.signups, class.signups, user_id)
    })

    tx.guard_rule("no dancer can cost another their place", places_are_kept)

    stay_in = all_edits(
      before,
      after,
      (was, class) => promises.sends_nobody_back(was.signups, class.signups),
    )
    tx.guard_rule("nobody goes back on the waiting list", stay_in)

    own_choices = all_edits(
      before,
      after,
      (was, class) => promises.adds_no_others(was.signups, class.signups, user_id),
    )
    tx.guard_rule("only a dancer says what they sign up as", own_choices)

    in_balance = all_edits(
      before,
      after,
      (was, class) => promises.grew_within(was.signups, class.signups, class.details.limits),
    )
    tx.guard_rule("nobody is let in past a class's limits", in_balance)
  }

  fn invariants(before: State, after: State, edit checks: saved_state.Checks) {
    fits =
      all_edits(before, after, (_, class) => headcount(class.signups) <= class.details.limits.size)
    checks.guard_rule("a class is never over its size", fits)

    in_order = all_edits(before, after, (_, class) => promises.is_in_order(class.signups))
    checks.guard_rule("an earlier sign-up for the same part gets in first", in_order)

    once_each = all_edits(before, after, (_, class) => promises.has_no_repeats(class.signups))
    checks.guard_rule("nobody is signed up twice for one class", once_each)
  }
}

// Tests each class that has changed, as it was and as it is. One that's added counts as having been
// empty, and one that's removed as having been emptied.
fn all_edits(before: State, after: State, is_fair: pure fn(Class, Class) -> Bool) -> Bool {
  after.classes.all_changes(
    before.classes,
    (_, old_class, new_class) => match (old_class, new_class) {
      (some(was), some(class)) => is_fair(was, class)
      (none, some(class)) => is_fair(Class { ..class, signups: [] }, class)
      (some(was), none) => is_fair(was, Class { ..was, is_canceled: true, signups: [] })
      (none, none) => true
    },
  )
}
