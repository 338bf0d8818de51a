// What an email about a class says, and whether it goes. course_mail.tests has what a course adds.
import test_tabs
import server/scenarios { Checkpoint, checkpoint, kill, last_as_reply, start, wait }
import ../share/parts { Choice }
import ./account { joined, signed_in }
import ./class_summary { Summary }
import ./course_studio { posted_course }
import ./fixtures { lindy_hop, march, sample_class, signups_from }
import ./inbox {
  first_paragraphs, mail_outage, mails, news_of, subjects, told, told_on_screen, updates_of,
}
import ./main { play }
import ./studio { Posted, posted, posted_by, teacher }

with scenarios

// ## Who is emailed

test "a dancer is emailed when they get in or the class is off, but not for a change of part" {
  play(() => {
    class = posted(max_imbalance: 0)
    class.add("Ann", :either)
    since = checkpoint()
    class.add("Bo", :follow)
    for name in ["Cy", "Di"] { class.add(name, :lead) }
    wait(1m)
    expect mails(since, "Ann").size == 1
    expect last_as_reply(mails(since, "Ann")).body.lines() == [
      "Lindy Hop",
      "Friday, March 5 at 7:30 PM (UTC time)",
      "Corn Hall",
      "",
      "You chose either, so your part may change without another email.",
      "",
      "https://app.example{class.path()}",
    ]

    class.tess.send(class.canceling())
    kill()
    start([])
    wait(1m)
    expect mails(since, "Ann").size == 2
  })
}

test "only a flexible dancer is told that their part may change, and only on getting in" {
  choice = each(Choice.lead, :either)
  play(() => {
    class = posted(max_imbalance: 0)
    class.add("Ann", choice)
    since = checkpoint()
    class.add("Bo", :follow)
    wait(1m)
    class.tess.send(class.canceling())
    wait(1m)
    expect mails(since, "Ann").map(it => it.contains("may change")) == [choice == :either, false]
  })
}

test "a dancer is emailed when the class is moved, and when they're removed" {
  play(() => {
    class = posted()
    class.add("Ann", :lead)
    class.add("Bo", :follow)
    since = checkpoint()
    _ = class.tess.send(class.editing(Details { ..lindy_hop(), day: march(6) }))
    wait(1m)
    expect mails(since, "Ann").size == 1 and mails(since, "Bo").size == 1
    expect last_as_reply(mails(since, "Bo")).contains("Saturday, March 6")

    class.tess.send(class.removing_first())
    wait(1m)
    expect mails(since, "Ann").size == 2 and mails(since, "Bo").size == 1
  })
}

test "a teacher is told when an admin moves or cancels her class, but not when she does" {
  play(() => {
    (class, admin) = (posted(), signed_in("admin"))
    since = checkpoint()
    _ = admin.send(class.editing(Details { ..lindy_hop(), day: march(6) }))
    wait(1m)
    expect news_of(class.tess) == [:moved] and mails(since, "Tess").size == 1
    expect last_as_reply(mails(since, "Tess")).contains("March 6")
    admin.send(class.canceling())
    wait(1m)
    expect news_of(class.tess) == [:canceled, :moved] and mails(since, "Tess").size == 2

    other = posted_by(class.tess)
    _ = class.tess.send(other.editing(Details { ..lindy_hop(), day: march(6) }))
    wait(1m)
    class.tess.send(other.canceling())
    wait(1m)
    expect news_of(class.tess) == [:canceled, :moved] and mails(since, "Tess").size == 2
  })
}

test "an edit that moves a class and lets a dancer in is two updates and two emails" {
  play(() => {
    class = posted(size: 2, max_imbalance: 0)
    (_, _, bo) = (class.add("Ann", :follow), class.add("Cy", :lead), class.add("Bo", :follow))
    (_, since) = (class.add("Di", :lead), checkpoint())
    _ = class.tess.send(class.editing(Details { ..lindy_hop(4, 0), day: march(11) }))
    wait(1m)
    expect told(bo) == [
      "You're in Lindy Hop on March 11, following",
      "Lindy Hop has a new time or place on March 11 (instead of March 5)",
    ]
    expect subjects(since, "Bo") == told(bo).sorted()
  })
}

// ## Which class it means

test "each update and its email's subject give the class's date, and a move gives both"
    with test_tabs {
  play(() => {
    salsa = Details { ..lindy_hop(4, 0), title: "Salsa" }
    class = posted_by(teacher(), salsa)
    (ann, since) = (class.add("Ann", :follow), checkpoint())
    class.add("Cy", :lead)
    for day in [5, 11] {
      wait(1m)
      _ = class.tess.send(class.editing(Details { ..salsa, venue: "Town Hall", day: march(day) }))
    }

    wait(1m)
    class.tess.send(class.canceling())
    wait(1m)
    expected: List<Text> = [
      "Salsa is canceled on March 11",
      "Salsa has a new time or place on March 11 (instead of March 5)",
      "Salsa has a new time or place on March 5",
      "You're in Salsa on March 5, following",
    ]
    expect told_on_screen(ann) == expected
    expect subjects(since, "Ann") == expected.sorted()
  })
}

type NearbyDay = Int where 4 <= it <= 6

// Bo comes back for the other part, which changes Ann's. Or an admin edits the class.
type Step = rejoin | move(NearbyDay) | new_venue
type Steps = List<Step> where it.size <= 4
type LastStep = canceled | ann_removed

fn in_words(news: News, day: NearbyDay, former_day: NearbyDay) -> Text {
  on_day = "on March {day}"
  match news {
    :admitted(part) => "You're in Lindy Hop {on_day}, {part.verb()}"
    :part_changed(part) => "You're now {part.verb()} in Lindy Hop {on_day}"
    :removed => "You've been taken off the list for Lindy Hop {on_day}"
    :moved if day == former_day => "Lindy Hop has a new time or place {on_day}"
    :moved => "Lindy Hop has a new time or place {on_day} (instead of March {former_day})"
    :canceled => "Lindy Hop is canceled {on_day}"
  }
}

// Other tests check which news each person gets. This one checks how it's worded.
test "whatever a dancer or a teacher hears has the class's date at the time, and keeps it" (
  steps: Steps,
  last_step: LastStep,
) with test_tabs {
  set_time_limit(120s)
  play(() => {
    (class, admin) = (posted(max_imbalance: 0), signed_in("admin"))
    (ann, bo) = (class.add("Ann", :either), joined("Bo"))
    var words_by_id = Map<Text, Text>()
    for number in 0..=steps.size + 1 {
      (was, since) = (class.seen_by(ann).details, checkpoint())
      if number == 0 {
        bo.send(class.signing_up(:lead))
      } else if number > steps.size {
        admin.send(if last_step is :canceled { class.canceling() } else { class.removing_first() })
      } else {
        match steps[number - 1] {
          :rejoin => _ = class.rejoin_in_other_part(bo)
          :move(day) => _ = admin.send(class.editing(Details { ..was, day: march(day) }))
          :new_venue => _ = admin.send(class.editing(Details { ..was, venue: "Room {number}" }))
        }
      }

      wait(1m)
      day = class.seen_by(ann).details.day.day
      for (name, person) in [("Ann", ann), ("Tess", class.tess)] {
        listed = updates_of(person)
        fresh = listed.filter(it => not words_by_id.has(it.id))
        for update in fresh {
          words_by_id[update.id] = in_words(update.report.first_news(), day, was.day.day)
        }

        expect told_on_screen(person) == listed.map(it => words_by_id[it.id])
        mailed = fresh.filter(it => it.report.first_news() is not :part_changed(_))
        expect subjects(since, name) == mailed.map(it => words_by_id[it.id]).sorted()
      }
    }
  })
}

// ## After an outage

test "a dancer hears that Friday's class was moved to Tuesday, even if mail is down till Wednesday" {
  play(() => {
    class = posted()
    class.add("Ann", :lead)
    since = mail_outage(() => {
      _ = class.tess.send(class.editing(Details { ..lindy_hop(), day: march(2) }))
      wait(48h)
    })

    expect mails(since, "Ann").size == 1
    expect last_as_reply(mails(since, "Ann")).contains("Tuesday, March 2")
  })
}

test "a dancer who is removed while a move's email is held up is only emailed the new day" {
  play(() => {
    class = posted(size: 2, max_imbalance: 0)
    (ann, _, _) = (class.add("Ann", :follow), class.add("Cy", :lead), class.add("Bo", :follow))
    wait(1m)
    since = mail_outage(() => {
      _ = class.tess.send(class.editing(Details { ..lindy_hop(2, 0), day: march(11) }))
      class.tess.send(class.removing_first())
    })

    taken_off = "You've been taken off the list for Lindy Hop on March 11"
    expect subjects(since, "Ann") == [taken_off]
    expect told(ann)[..2]
      == [taken_off, "Lindy Hop has a new time or place on March 11 (instead of March 5)"]
  })
}

test "a held-up email about a new venue gives both days, if the class has been moved since" {
  play(() => {
    class = posted()
    class.add("Ann", :lead)
    since = mail_outage(() => {
      for day in [5, 11] {
        _ = class.tess.send(class.editing(Details {
          ..lindy_hop(),
          venue: "Loft",
          day: march(day),
        }))
      }
    })

    moved = "Lindy Hop has a new time or place on March 11 (instead of March 5)"
    expect subjects(since, "Ann") == [moved, moved]
  })
}

type Weekday = Int where 2 <= it <= 5
type Ending = goes_ahead | canceled | ann_removed

// Ann is in and Bo waits, and both expect a class on Friday.
test "after an outage, each dancer's mail says just what has become of their class" (
  moves: [Weekday; 2],
  ending: Ending,
  is_long: Bool,
) {
  play(() => {
    class = posted()
    (ann, bo) = (class.add("Ann", :lead), class.add("Bo", :lead))
    since = mail_outage(may_be_quiet: true, () => {
      for day in moves {
        _ = class.tess.send(class.editing(Details { ..lindy_hop(), day: march(day) }))
      }

      if ending is :canceled { class.tess.send(class.canceling()) }
      if ending is :ann_removed { class.tess.send(class.removing_first()) }
      wait(if is_long { 60h } else { 1h })
    })

    for (name, dancer) in [("Ann", ann), ("Bo", bo)] {
      expect subjects(since, name) == subjects_due(class.page_for(dancer).summary, moves).sorted()
      expect mails(since, name).all(it => it.contains("March {moves[1]} at"))
    }
  })
}

fn subjects_due(summary: Summary, moves: [Weekday; 2]) -> List<Text> {
  on_day = "on March {moves[1]}"
  if summary.mine is none {
    return ["You've been taken off the list for Lindy Hop {on_day}"]
  }

  is_canceled = summary.status is :canceled
  var due: List<Text> = if is_canceled { ["Lindy Hop is canceled {on_day}"] } else { [] }
  for (former_day, day) in [(5, Int(moves[0])), (Int(moves[0]), Int(moves[1]))] {
    if day == former_day { continue }
    due.push(match (is_canceled, former_day == moves[1]) {
      (false, true) => "Lindy Hop has a new time or place {on_day}"
      (false, false) => "Lindy Hop has a new time or place {on_day} (instead of March {former_day})"
      (true, false) => "Lindy Hop is canceled {on_day} (moved from March {former_day})"
      (true, true) => continue
    })
  }

  took_anns_place = summary.numbers.waiting == 0
  if took_anns_place and summary.status is :open {
    due.push("You're in Lindy Hop {on_day}, leading")
  }

  due
}

type Revision = day(Weekday) | venue | about | size

// Ann stays in whatever happens, so all that she hears is about the class itself.
test "a teacher hears just what her dancers do of an admin's changes, even through an outage" (
  revisions: [Revision; 2],
  is_canceled: Bool,
  is_long: Bool,
) {
  set_time_limit(120s)
  play(() => {
    (class, admin) = (posted(), signed_in("admin"))
    ann = class.add("Ann", :lead)
    since = mail_outage(may_be_quiet: true, () => {
      for revision in revisions {
        _ = admin.send(class.editing(match revision {
          :day(day) => Details { ..lindy_hop(), day: march(day) }
          :venue => Details { ..lindy_hop(), venue: "Town Hall" }
          :about => Details { ..lindy_hop(), about: "Bring water." }
          :size => lindy_hop(size: 8)
        }))
      }

      if is_canceled { admin.send(class.canceling()) }
      wait(if is_long { 60h } else { 1h })
    })

    expect news_of(class.tess) == news_of(ann)
    expect subjects(since, "Tess") == subjects(since, "Ann")
  })
}

// ## A class or a week that's canceled while the news of its move is unsent

// A class or a week on March 12, which Ann is in.
fn on_march_12(is_week: Bool) -> Posted {
  if is_week {
    course = posted_course(max_imbalance: 1)
    course.add("Ann", :lead)
    course.week(2)
  } else {
    single = posted_by(teacher(), Details { ..lindy_hop(), day: march(12) })
    single.add("Ann", :lead)
    single
  }
}

type LaterDay = Int where 12 <= it <= 14
type Move = day(LaterDay) | venue

fn make_move(class: Posted, move: Move) {
  was = class.seen_by(class.tess).details
  _ = class.tess.send(class.editing(match move {
    :day(day) => Details { ..was, day: march(day) }
    :venue => Details { ..was, venue: "{was.venue} 2" }
  }))
}

// All of this happens while mail is down, and the server restarts before it's back.
fn move_and_cancel(class: Posted, moves: [Move]) -> Checkpoint {
  mail_outage(() => {
    for move in moves { make_move(class, move) }
    class.tess.send(class.canceling())
    wait(1h)
    kill()
    start([])
  })
}

test "the email about a move to another day still goes, and one about a new venue doesn't" {
  is_week = each(true, false)
  (move, expected) = each(
    (
      Move.day(13),
      "Lindy Hop is canceled on March 13; Lindy Hop is canceled on March 13 (moved from March 12)",
    ),
    (Move.venue, "Lindy Hop is canceled on March 12"),
  )
  play(() => {
    since = move_and_cancel(on_march_12(is_week), [move])
    expect subjects(since, "Ann").join("; ") == expected
    if is_week {
      expect first_paragraphs(since, "Ann").map(it => it.replace(".", "")).sorted().join("; ")
        == expected
    }
  })
}

test "whatever came before a cancellation, Ann is emailed each day that it was moved from" (
  moves: [Move; 3],
) {
  set_time_limit(120s)
  is_week = each(true, false)
  play(() => {
    sent = subjects(move_and_cancel(on_march_12(is_week), moves), "Ann")
    var day = 12, days_left = List<Int>()
    for move in moves {
      if move is :day(next) and next != day {
        days_left.push(day)
        day = next
      }
    }

    // She last heard that it's on March 12, and mustn't turn up then.
    expect sent.any(it => it.contains("is canceled") and it.contains("March 12"))

    canceled = "Lindy Hop is canceled on March {day}"
    of_moves = days_left.filter(it => it != day).map(it => "{canceled} (moved from March {it})")
    expect sent == (of_moves + [canceled]).sorted()
  })
}

// ## One letter at a time

test "a letter that was held up only says what's still so" {
  class = Class { ..sample_class(), signups: signups_from("EF L L l") }
  now = class.starts - 1m
  youre_in = Letter { user_id: "0", class_id: "1", news: :admitted(:lead), former_day: none }
  expect as_of_now(youre_in, class, now) == some(:admitted(:follow))
  expect as_of_now(youre_in, class, class.starts) is none
  expect as_of_now(youre_in, Class { ..class, is_canceled: true }, now) is none
  expect as_of_now(Letter { ..youre_in, user_id: each("3", "gone") }, class, now) is none
  expect as_of_now(Letter { ..youre_in, news: :removed }, class, now) is none
  expect as_of_now(Letter { ..youre_in, user_id: "gone", news: :removed }, class, now)
    == some(:removed)
  expect as_of_now(Letter { ..youre_in, user_id: "3", news: :moved }, class, now) == some(:moved)
}

test "once a class is canceled, news of a move only goes to those who would have had it" {
  class = Class { ..sample_class(), signups: signups_from("L l"), is_canceled: true }
  now = each(class.starts - 1m, class.starts + 24h)
  moved = Letter {
    user_id: each("0", "1", "tess"),
    class_id: "1",
    news: :moved,
    former_day: :left(march(9)),
  }

  expect as_of_now(moved, class, now) == some(:canceled)
  expect as_of_now(Letter { ..moved, user_id: "gone" }, class, now) is none
  expect as_of_now(Letter { ..moved, news: :admitted(:lead) }, class, now) is none
  expect as_of_now(Letter { ..moved, former_day: none }, class, now) is none
  expect as_of_now(Letter { ..moved, former_day: :kept(march(9)) }, class, now) is none
}
