// These tests break each rule on purpose. The mutations never do, so nothing else would notice if a
// rule were weakened or removed.
import ./course
import ./fixtures { lindy_hop, sample_class, signups_from }
import ./limits { Limits }
import ./telling

// Returns the rule that this edit breaks, or "". Tess is a teacher, and has one class with these
// sign-ups.
fn broken_by(user_id: Str, signups: Str, make_edit: fn(edit State)) -> Text {
  broken_in(class_with(signups), user_id, make_edit)
}

fn broken_in(class: Class, user_id: Str, make_edit: fn(edit State)) -> Text {
  broken_by_change(class, user_id, (db, _) => make_edit(edit db))
}

// Saves `class` in place of `was`, as a mutation should.
fn broken_by_saving(user_id: Str, was: Class, class: Class) -> Text {
  broken_by_change(was, user_id, (db, tx) => telling.save_and_tell(edit db, edit tx, "1", class))
}

fn class_with(signups: Str) -> Class { Class { ..sample_class(), signups: signups_from(signups) } }

fn broken_by_change(
  class: Class,
  user_id: Str,
  change: fn(edit State, edit saved_state.Tx),
) -> Text {
  var before = State {}
  before.classes.insert("1", class)
  broken_from(before, user_id, change)
}

fn broken_from(before: State, user_id: Str, change: fn(edit State, edit saved_state.Tx)) -> Text {
  var after = copy before
  var tx = saved_state.fake_tx(user_id, Moment.epoch(), role_of(user_id).rank())
  change(edit after, edit tx)
  saved_state.run_rules(before, after, edit tx)
  tx.broken_rule.map(rule => "{rule.text()}") else ""
}

table role_of(user_id: Str) -> Role {
  "admin"         => :admin
  "tess" or "uma" => :teacher
  else            => :dancer
}

fn broken_by_list(user_id: Str, before: Str, after: Str) -> Text {
  broken_by_saving(user_id, class_with(before), class_with(after))
}

// `after` is sketched in the dancers' old order, and `order` says how they're then rearranged.
fn broken_by_order(user_id: Str, before: Str, after: Str, order: [Int]) -> Text {
  signups = signups_from(after)
  rearranged = Class { ..sample_class(), signups: order.map(at => signups[at]) }
  broken_by_saving(user_id, class_with(before), rearranged)
}

fn broken_by_limits(signups: Str, before: Limits, after: Limits) -> Text {
  var class = class_with(signups)
  class.details.limits = before
  broken_in(class, "tess", db => {
    _ = db.classes.update("1", saved => { saved.details.limits = after })
  })
}

fn cancel(edit db: State) {
  _ = db.classes.update("1", class => { class.is_canceled = true })
}

test "only staff can set someone else's name" {
  expect broken_by(each("ann", "tess"), "", db => db.names.put("ann", "Ann")) == ""
  expect broken_by("bo", "", db => db.names.put("ann", "Ann")).contains("someone else's name")
}

test "only an admin appoints someone, in their own name" {
  expect broken_by("admin", "", db => db.appointed_by.put("zed", "admin")) == ""
  expect broken_by(each("admin", "tess"), "", db => db.appointed_by.put("zed", "tess"))
    .contains("appoints")
}

test "only a dancer marks their updates as read" {
  expect broken_by("ann", "", db => db.last_read.put("ann", "1")) == ""
  expect broken_by("admin", "", db => db.last_read.put("ann", "1")).contains("as read")
}

test "only a teacher posts a class, in her own name" {
  expect broken_by("tess", "", db => db.classes.put("2", sample_class())) == ""
  expect broken_by("uma", "", db => db.classes.put("2", sample_class())).contains("posts")
  anns = Class { ..sample_class(), teacher_id: "ann" }
  expect broken_by("ann", "", db => db.classes.put("2", anns)).contains("posts")
}

test "only its teacher or an admin edits or cancels a class" {
  canceled = Class { ..sample_class(), is_canceled: true }
  expect broken_by_saving(each("tess", "admin"), sample_class(), canceled) == ""
  expect broken_by(each("uma", "ann"), "", cancel).contains("edits or cancels")
  expect broken_by("uma", "", db => db.classes.remove("1")).contains("edits or cancels")
}

test "a teacher who has been demoted can't cancel her class, or empty it" {
  anns = Class { ..sample_class(), teacher_id: "ann", signups: signups_from("L") }
  expect broken_in(anns, "ann", cancel).contains("edits or cancels")
  expect broken_in(anns, "ann", db => db.classes.put("1", Class { ..anns, signups: [] }))
    .contains("their place")
}

test "nothing changes once a class has started or been canceled" {
  closed = each(
    Class { ..sample_class(), is_canceled: true },
    Class { ..sample_class(), starts: Moment.epoch() },
  )
  expect broken_in(closed, "tess", db => db.classes.put("1", sample_class())).contains("started")
}

test "only a teacher posts a course, and only she or an admin edits it" {
  tesss = Course { teacher_id: "tess", usual: course.terms_of(lindy_hop()) }
  expect broken_by("tess", "", db => db.courses.put("c", tesss)) == ""
  expect broken_by(each("uma", "ann"), "", db => db.courses.put("c", tesss)).contains("a course")

  var before = State {}
  before.courses.insert("c", tesss)
  edited = Course { ..tesss, usual: course.terms_of(lindy_hop(size: 8)) }
  for user_id in ["tess", "admin", "uma", "ann"] {
    broken = broken_from(before, user_id, (db, _) => db.courses.put("c", edited))
    expect broken.contains("a course") == (user_id is "uma" | "ann")
  }
}

test "a course keeps the weeks that it was posted with" {
  tesss = Course { teacher_id: "tess", usual: course.terms_of(lindy_hop()) }
  week = Class { ..sample_class(), course_id: "c" }
  var before = State {}
  expect broken_from(before, "tess", (db, _) => db.classes.put("1", week)).contains("the weeks")
  before.courses.insert("c", tesss)
  before.classes.insert("1", week)
  before.classes.insert("2", sample_class())
  (id, class) = each(("1", sample_class()), ("2", copy week), ("3", copy week))
  expect broken_from(before, "tess", (db, _) => db.classes.put(id, class)).contains("the weeks")
}

test "a dancer has the same choice in each open week of a course" {
  var before = State {}
  before.classes.insert("1", Class { ..class_with(each("", "L")), course_id: "c" })
  is_canceled = each(false, true)
  before.classes.insert("2", Class { ..class_with("L"), course_id: "c", is_canceled })
  for list in ["L", "EL"] {
    week = Class { ..class_with(list), course_id: "c" }
    broken = broken_from(before, "0", (db, _) => db.classes.put("1", week))
    expect broken.contains("same choice") == (list == "EL" and not is_canceled)
  }
}

test "no dancer can cost another their place" {
  expect broken_by_list(each("1", "tess", "admin"), "L F", "L") == ""
  expect broken_by_list(each("0", "uma"), "L F", each("L", "L f")).contains("their place")
}

test "nobody goes back on the waiting list" {
  expect broken_by_list(each("1", "tess", "admin"), "L F", "L f").contains("goes back")
}

test "only a dancer says what they sign up as" {
  expect broken_by_list("1", each("L", "L F"), "L EF") == ""
  expect broken_by_list("tess", each("L", "L F"), "L EF").contains("sign up as")
}

test "nobody can swap two dancers who are waiting" {
  (user_id, list) = (each("1", "2", "tess", "admin"), "L l l")
  expect broken_by_order(user_id, list, list, [0, 1, 2]) == ""
  expect broken_by_order(user_id, list, list, [0, 2, 1]).contains("keeps its order")
}

test "nobody gets in early by being moved up the list" {
  expect broken_by_order("3", "L l l", "L l L F", [0, 2, 1, 3]).contains("keeps its order")
}

test "a newcomer goes to the end of the list" {
  expect broken_by_order("2", "L l", "L l l", [0, 1, 2]) == ""
  expect broken_by_order("2", "L l", "L l l", [0, 2, 1]).contains("goes to its end")
}

test "a dancer who changes their choice goes to the end of the list, unless they're in" {
  (before, after) = ("L F L F L F l f", "L F L F L F f f")
  expect broken_by_order("6", before, after, [0, 1, 2, 3, 4, 5, 7, 6]) == ""
  expect broken_by_list("6", before, after).contains("goes to its end")
  expect broken_by_list("0", before, "EL F L F L F l f") == ""
}

test "nobody is let in past a class's limits" {
  expect broken_by_list("1", "L", "L L").contains("limits")
  expect broken_by_list("6", "L F L F L F", "L F L F L F L").contains("limits")
  expect broken_by_list("4", "L L L l", "L L L l F") == ""
  expect broken_by_list("4", "L L L l", "L L L L F").contains("limits")
}

test "a place that's given up can't go to someone who would put the class over its limit" {
  (user_id, without_second) = (each("1", "tess", "admin"), [0, 2, 3, 4])
  expect broken_by_order(user_id, "L F L l l", "L F L l l", without_second) == ""
  expect broken_by_order(user_id, "L L F l l", "L L F L l", without_second) == ""
  expect broken_by_order(user_id, "L F L l l", "L F L L l", without_second).contains("given up")
}

test "only a dancer who chose either can have their part changed" {
  expect broken_by_list("0", "L F l l", "EF F L L") == ""
  expect broken_by_list("0", "EL F", "L F") == ""
  expect broken_by_list("0", each("L F", "EL F"), "F F").contains("their part changed")
}

test "a class is never over its size" {
  shrinking = broken_by("tess", "L F L", db => {
    _ = db.classes.update("1", class => { class.details.limits.size = 2 })
  })

  expect shrinking.contains("over its size")
}

test "an earlier sign-up for the same part gets in first" {
  expect broken_by_list("3", "L l l", "L L l F") == ""
  expect broken_by_list("3", "L l l", "L l L F").contains("gets in first")
}

test "nobody is signed up twice for one class" {
  doubling = broken_by("0", "L", db => {
    _ = db.classes.update("1", class => { class.signups.append(signups_from("EF")) })
  })

  expect doubling.contains("twice")
}

test "a class is as even as its flexible dancers can make it" {
  expect broken_by_list("2", "L EL F", "L EF") == ""
  expect broken_by_list("2", "L EL F", "L EL").contains("as even as")
}

test "nobody waits who could be let in" {
  (user_id, before, unsettled, settled) = each(
    ("1", "L", "L f", "L F"),
    ("2", "L l", "L l F", "L L F"),
    ("1", "EL", "EL l", "EF L"),                 // by a change of part
    ("4", "L L L L", "L L L L f", "L L L L F"),  // by narrowing the gap
  )
  expect broken_by_list(user_id, before, settled) == ""
  expect broken_by_list(user_id, before, unsettled).contains("nobody waits")
}

test "looser limits can't be saved without the dancers that they let in" {
  strict = Limits { size: 2, max_imbalance: 0 }
  larger = Limits { size: 4, max_imbalance: 0 }
  expect broken_by_limits("L F l l", strict, larger) == ""
  expect broken_by_limits(each("L F l f", "L F e e", "EL EF l l"), strict, larger)
    .contains("nobody waits")
  expect broken_by_limits("L F l", larger, Limits { size: 4, max_imbalance: 1 })
    .contains("nobody waits")
}

test "a teacher can't take one dancer off and let another in, and tell neither" {
  was = Class { ..sample_class(), details: lindy_hop(2, 0), signups: signups_from("F L f") }
  class = Class { ..was, signups: signups_from("F L F")[1..] }
  expect broken_in(was, "tess", db => db.classes.put("1", class)).contains("gets an update")
  expect broken_by_saving("tess", was, class) == ""
}

test "no update can be left out, go to someone else, or have the wrong class, news or date" {
  (was, class, updates_due) = each(
    (class_with("L l"), Class { ..sample_class(), signups: signups_from("L L")[1..] }, 2),
    (class_with("L EL F"), class_with("L EF"), 2),
    (class_with("L l"), class_with("L"), 1),
    (class_with("L l"), Class { ..class_with("L l"), starts: sample_class().starts + 24h }, 3),
    (class_with("L l"), Class { ..class_with("L l"), is_canceled: true }, 3),
  )
  expect broken_by_saving("admin", was, class) == ""
  slip = each("left out", "person", "class", "news", "date")
  for spoiled in 0..updates_due {
    broken = broken_by_change(was, "admin", (db, tx) => {
      telling.save_and_tell(edit db, edit tx, "1", class)
      expect db.updates.size() == updates_due
      (key, stored) = copy db.updates.all().to_list()[spoiled]
      right = stored.read(private_rows.read_as(key.0)) else panic("it's theirs")
      db.updates.remove(key)
      match slip {
        "person" => db.updates.put(("uma", key.1, key.2), Private("uma", copy right))
        "class" => db.updates.put(key, Private(key.0, Update { ..right, class_id: "2" }))
        "news" => db.updates.put(key, Private(key.0, Update { ..right, news: :admitted(:follow) }))
        "date" => db.updates.put(key, Private(key.0, Update { ..right, days: none }))
        else => {}
      }
    })

    expect broken.contains("gets an update")
  }
}
