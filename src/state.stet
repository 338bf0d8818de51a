// What the server saves, and the rules that it follows. Rows are held in memory, and each change is
// synced to a log on disk before the reply is sent.
import server/members
import server/private_rows { Private }
import server/saved_state
import server/store
import ../share/news { Days, News }
import ./class_rules
import ./course { Course }
import ./course_promises { has_one_choice_each }
import ./course_rules
import ./dance_class { Class }
import ./earlier_releases { UpdateV1, as_first_line }
import ./roles { Role }
import ./signup { Signup }
import ./update_rules

// A form shows the message that follows each `where`.
pub type UserName = Text
  where not it.is_blank() and it.char_count() <= 100, "Enter a name of up to 100 characters."

// `person` has the teacher and each dancer who is listed, with the time that the class starts.
pub data ClassIndexes {
  starts: store.Index<Moment>,
  person: store.Index<(Text, Moment)>,
  course: store.Index<Text>,
}

pub ClassIndexes is store.Indexes<Text, Class> {
  fn add_keys(edit self, _id: Text, class: Class) {
    claim every id: Text {
      @course.has(id) == ((old @course).has(id) or class.course_id == id)
    }

    if class.course_id is some(course_id) { @course.add(course_id) }
    @starts.add(class.starts)
    @person.add((class.teacher_id, class.starts))
    for entry in class.signups { @person.add((entry.dancer_id, class.starts)) }
  }
}

// Something that a dancer or a teacher has been told about a class, with its title at the time.
// An update about a course is saved as one of these for each week and each thing that happened in
// it, so that a week's can be replaced without looking inside the rest. `days` is none only if
// an earlier release saved it.
pub data Update {
  class_id: Text,
  course_id: Text?,
  title: Text,
  news: News,
  days: Days?,
  at: Moment,
}

pub Update is store.Row {
  version = 2
  fn upgrade(take old: UpdateV1) -> Update { old.upgraded() }
}

// The user's id, then the update's, which sorts after earlier ones, and then its line's number.
pub type UpdateKey = (Text, Text, Int)

// `part_changes` has each change of part, by its dancer and class. Any code can search an index, so
// this holds nothing else from an update.
pub data UpdateIndexes { part_changes: store.Index<(Text, Text)> }

pub UpdateIndexes is store.Indexes<UpdateKey, Private<Update>> {
  fn add_keys(edit self, key: UpdateKey, stored: Private<Update>) {
    update = stored.read_for_index(@part_changes)
    if update.news is :part_changed(_) { @part_changes.add((key.0, update.class_id)) }
  }
}

pub type State {
  // By user id. Show these to others, and not email addresses.
  pub names: store.Table<Text, UserName> = store.Table(),

  // The id of the admin who last gave each teacher or admin their role, by user id.
  pub appointed_by: store.Table<Text, Text> = store.Table(),
  pub classes: store.Table<Text, Class, store.InMemory, ClassIndexes> = store.Table(),
  pub courses: store.Table<Text, Course> = store.Table(),
  pub updates: store.Table<UpdateKey, Private<Update>, store.InMemory, UpdateIndexes> =
    store.Table(),
  pub last_read: store.Table<Text, Text> = store.Table(),  // an update's id, by user
}

pub State is store.Tables { updates as store.key_version(2, by: as_first_line) }

// A saved class's list, for a mutation's claims.
pub spec fn list_of(db: State, class_id: Str) -> [Signup] {
  class = db.classes.row(class_id) else return []
  class.signups
}

pub const database = saved_state.Database<State>.new()

// Users sign in with an email address that they've shown is theirs. Their session is in a cookie.
pub const store_options: saved_state.Options = saved_state.Options {
  members: members.Options {
    token_transport: :cookie,
    names: :confirmed_emails,
    // So that an admin who leaves can be removed by another. Any admin can then demote or disable
    // the rest, so say that in your README.
    top_role: Role.admin.rank(),
  },
}

pub State is saved_state.Stored {
  keeps_members = true
  keeps_jobs = true
  staff_role = Role.teacher.rank()  // The lowest rank for an export that takes `Staff`.

  // This runs after every change, whichever mutation, job or sign-up made it. If a rule is broken,
  // nothing is saved. state.tests breaks each of them on purpose.
  fn rules(before: State, after: State, edit tx: saved_state.Tx) {
    // A new table won't compile until it's listed here. Give it a rule, or write `name: _`.
    State { names, appointed_by, classes: _, courses: _, updates: _, last_read } = after

    only_own_name = names.all_changes(before.names, (member_id, _, _) => member_id == tx.user_id)
    tx.guard_rule(
      "only staff can set someone else's name",
      only_own_name or tx.role >= Role.teacher.rank(),
    )

    only_own_appointments = appointed_by.all_new_values(
      before.appointed_by,
      admin_id => admin_id,
      admin_id => admin_id == tx.user_id and tx.role >= Role.admin.rank(),
    )
    kept_appointing =
      tx.keeps_rule("only an admin appoints someone, in their own name", only_own_appointments)
    proved require kept_appointing

    only_own_mark =
      last_read.all_changes(before.last_read, (dancer_id, _, _) => dancer_id == tx.user_id)
    kept_only_own_mark = tx.keeps_rule("only a dancer marks their updates as read", only_own_mark)
    proved require kept_only_own_mark

    kept_posting = tx.keeps_rule(
      "only a teacher posts a class, in her own name",
      class_rules.posted_by_teachers(before, after, tx),
    )
    proved require kept_posting

    kept_editing = tx.keeps_rule(
      "only its teacher or an admin edits or cancels a class",
      class_rules.edited_by_teachers(before, after, tx),
    )
    proved require kept_editing

    kept_closed = tx.keeps_rule(
      "nothing changes once a class has started or been canceled",
      class_rules.only_while_open(before, after, tx),
    )
    proved require kept_closed

    kept_places = tx.keeps_rule(
      "no dancer can cost another their place",
      class_rules.places_are_kept(before, after, tx),
    )
    proved require kept_places

    kept_in = tx.keeps_rule(
      "nobody goes back on the waiting list",
      class_rules.nobody_is_sent_back(before, after),
    )
    proved require kept_in

    kept_parts = tx.keeps_rule(
      "only a dancer who chose either can have their part changed",
      class_rules.fixed_parts_are_kept(before, after),
    )
    proved require kept_parts

    kept_choices = tx.keeps_rule(
      "only a dancer says what they sign up as",
      class_rules.choices_are_own(before, after, tx),
    )
    proved require kept_choices

    kept_turns = tx.keeps_rule(
      "a list keeps its order, and a newcomer goes to its end",
      class_rules.nobody_jumps_the_line(before, after),
    )
    proved require kept_turns

    kept_limits = tx.keeps_rule(
      "nobody is let in past a class's limits",
      class_rules.grow_within_limits(before, after),
    )
    proved require kept_limits

    kept_refills = tx.keeps_rule(
      "a place that's given up only goes to someone who fits",
      class_rules.refill_within_limits(before, after),
    )
    proved require kept_refills

    kept_courses = tx.keeps_rule(
      "only a teacher posts a course, and only she or an admin edits it",
      course_rules.managed_by_teachers(before, after, tx),
    )
    proved require kept_courses

    kept_weeks = tx.keeps_rule(
      "a course keeps the weeks that it was posted with",
      course_rules.keep_their_weeks(before, after),
    )
    proved require kept_weeks

    tx.guard_rule(
      "a dancer has the same choice in each open week of a course",
      course_rules.new_choices_match_other_weeks(before, after, tx.now),
    )

    tx.guard_rule(
      "whoever is affected by someone else's action gets an update that says how",
      update_rules.say_what_happened(before, after, tx),
    )

    // The last two rules are checked as they run, and the lines below prove them in other words.
    // `skips_proof` leaves out the tests that break a rule on purpose, as `keeps_rule` does by
    // itself. It would also leave out a mutation that called `tx.skip_proof()`, but none does.

    // If this isn't proved of a new mutation, have it save its class with `telling.save_and_tell`.
    if not tx.skips_proof {
      proved require update_rules.reach_everyone(before, after, tx.user_id, tx.now)
    }

    // The rule about choices, as it's proved. It starts out true, since a course begins empty.
    if not tx.skips_proof {
      proved require has_one_choice_each(after, tx.now) or not has_one_choice_each(before, tx.now)
    }
  }

  fn invariants(before: State, after: State, edit checks: saved_state.Checks) {
    kept_size = checks.keeps_rule(
      "a class is never over its size",
      class_rules.stay_within_size(before, after),
    )
    proved require kept_size

    kept_order = checks.keeps_rule(
      "an earlier sign-up for the same part gets in first",
      class_rules.stay_in_order(before, after),
    )
    proved require kept_order

    kept_once = checks.keeps_rule(
      "nobody is signed up twice for one class",
      class_rules.list_nobody_twice(before, after),
    )
    proved require kept_once

    kept_even = checks.keeps_rule(
      "a class is as even as its flexible dancers can make it",
      class_rules.stay_most_even(before, after),
    )
    proved require kept_even

    kept_filled = checks.keeps_rule(
      "nobody waits who could be let in",
      class_rules.leave_nobody_out(before, after),
    )
    proved require kept_filled
  }
}
