import server/scenarios { Checkpoint, checkpoint, kill, last_as_reply, set_peer, start, wait }
import ../share/parts { Choice }
import ./account { address_of, signed_in }
import ./fixtures { lindy_hop, march, sample_class, signups_from }
import ./inbox { mail_outage, mails, news_of, subjects }
import ./main { play }
import ./studio { posted, posted_by }
import ./timetable { Summary }

test "a dancer is emailed when they get in or the class is off, but not for a change of part"
    with scenarios {
  play(() => {
    class = posted(max_imbalance: 0)
    class.add("Ann", :either)
    since = checkpoint()
    class.add("Bo", :follow)
    for name in ["Cy", "Di"] { class.add(name, :lead) }
    wait(1m)
    expect mails(since, "Ann").size == 1
    expect last_as_reply(mails(since, "Ann")).body.lines() == [
      "Lindy Hop",
      "Friday, March 5 at 7:30 PM (UTC time)",
      "Corn Hall",
      "",
      "You chose either, so your part may change without another email.",
      "",
      "https://app.example{class.path()}",
    ]

    class.tess.send(class.canceling())
    kill()
    start([])
    wait(1m)
    expect mails(since, "Ann").size == 2
  })
}

test "only a flexible dancer is told that their part may change, and only on getting in"
    with scenarios {
  choice = each(Choice.lead, :either)
  play(() => {
    class = posted(max_imbalance: 0)
    class.add("Ann", choice)
    since = checkpoint()
    class.add("Bo", :follow)
    wait(1m)
    class.tess.send(class.canceling())
    wait(1m)
    expect mails(since, "Ann").map(it => it.contains("may change")) == [choice == :either, false]
  })
}

test "a dancer is emailed when the class is moved, and when they're removed" with scenarios {
  play(() => {
    class = posted()
    class.add("Ann", :lead)
    class.add("Bo", :follow)
    since = checkpoint()
    _ = class.tess.send(class.editing(Details { ..lindy_hop(), day: march(6) }))
    wait(1m)
    expect mails(since, "Ann").size == 1 and mails(since, "Bo").size == 1
    expect last_as_reply(mails(since, "Bo")).contains("Saturday, March 6")

    class.tess.send(class.removing_first())
    wait(1m)
    expect mails(since, "Ann").size == 2 and mails(since, "Bo").size == 1
  })
}

test "a teacher is told when an admin moves or cancels her class, but not when she does"
    with scenarios {
  play(() => {
    (class, admin) = (posted(), signed_in("admin"))
    since = checkpoint()
    _ = admin.send(class.editing(Details { ..lindy_hop(), day: march(6) }))
    wait(1m)
    expect news_of(class.tess) == [:moved] and mails(since, "Tess").size == 1
    expect last_as_reply(mails(since, "Tess")).contains("March 6")
    admin.send(class.canceling())
    wait(1m)
    expect news_of(class.tess) == [:canceled, :moved] and mails(since, "Tess").size == 2

    other = posted_by(class.tess)
    _ = class.tess.send(other.editing(Details { ..lindy_hop(), day: march(6) }))
    wait(1m)
    class.tess.send(other.canceling())
    wait(1m)
    expect news_of(class.tess) == [:canceled, :moved] and mails(since, "Tess").size == 2
  })
}

test "a dancer hears that Friday's class was moved to Tuesday, even if mail is down till Wednesday"
    with scenarios {
  play(() => {
    class = posted()
    class.add("Ann", :lead)
    since = mail_outage(() => {
      _ = class.tess.send(class.editing(Details { ..lindy_hop(), day: march(2) }))
      wait(48h)
    })

    expect mails(since, "Ann").size == 1
    expect last_as_reply(mails(since, "Ann")).contains("Tuesday, March 2")
  })
}

type Weekday = Int where 2 <= it <= 5
type Ending = goes_ahead | canceled | ann_removed

// Ann is in and Bo waits, and both expect a class on Friday.
test "after an outage, each dancer's mail says just what has become of their class" (
  moves: [Weekday; 2],
  ending: Ending,
  is_long: Bool,
) with scenarios {
  play(() => {
    class = posted()
    (ann, bo) = (class.add("Ann", :lead), class.add("Bo", :lead))
    since = mail_outage(may_be_quiet: true, () => {
      for day in moves {
        _ = class.tess.send(class.editing(Details { ..lindy_hop(), day: march(day) }))
      }

      if ending is :canceled { class.tess.send(class.canceling()) }
      if ending is :ann_removed { class.tess.send(class.removing_first()) }
      wait(if is_long { 60h } else { 1h })
    })

    for (name, dancer) in [("Ann", ann), ("Bo", bo)] {
      expect subjects(since, name) == subjects_due(class.page_for(dancer).summary, moves).sorted()
      expect mails(since, name).all(it => it.contains("March {moves[1]} at"))
    }
  })
}

fn subjects_due(summary: Summary, moves: [Weekday; 2]) -> List<Text> {
  on_day = "on March {moves[1]}"
  if summary.mine is none {
    return ["You've been taken off the list for Lindy Hop {on_day}"]
  }

  is_canceled = summary.status is :canceled
  var due: List<Text> = if is_canceled { ["Lindy Hop is canceled {on_day}"] } else { [] }
  for (former_day, day) in [(5, Int(moves[0])), (Int(moves[0]), Int(moves[1]))] {
    if day == former_day { continue }
    due.push(match (is_canceled, former_day == moves[1]) {
      (false, true) => "Lindy Hop has a new time or place {on_day}"
      (false, false) => "Lindy Hop has a new time or place {on_day} (instead of March {former_day})"
      (true, false) => "Lindy Hop is canceled {on_day} (moved from March {former_day})"
      (true, true) => continue
    })
  }

  took_anns_place = summary.numbers.waiting == 0
  if took_anns_place and summary.status is :open {
    due.push("You're in Lindy Hop {on_day}, leading")
  }

  due
}

type Revision = day(Weekday) | venue | about | size

// Ann stays in whatever happens, so all that she hears is about the class itself.
test "a teacher hears just what her dancers do of an admin's changes, even through an outage" (
  revisions: [Revision; 2],
  is_canceled: Bool,
  is_long: Bool,
) with scenarios {
  set_time_limit(120s)
  play(() => {
    (class, admin) = (posted(), signed_in("admin"))
    ann = class.add("Ann", :lead)
    since = mail_outage(may_be_quiet: true, () => {
      for revision in revisions {
        _ = admin.send(class.editing(match revision {
          :day(day) => Details { ..lindy_hop(), day: march(day) }
          :venue => Details { ..lindy_hop(), venue: "Town Hall" }
          :about => Details { ..lindy_hop(), about: "Bring water." }
          :size => lindy_hop(size: 8)
        }))
      }

      if is_canceled { admin.send(class.canceling()) }
      wait(if is_long { 60h } else { 1h })
    })

    expect news_of(class.tess) == news_of(ann)
    expect subjects(since, "Tess") == subjects(since, "Ann")
  })
}

test "a letter that was held up only says what's still so" {
  class = Class { ..sample_class(), signups: signups_from("EF L L l") }
  now = class.starts - 1m
  youre_in = Letter { user_id: "0", class_id: "1", news: :admitted(:lead) }
  expect as_of_now(youre_in, class, now) == some(:admitted(:follow))
  expect as_of_now(youre_in, class, class.starts) is none
  expect as_of_now(youre_in, Class { ..class, is_canceled: true }, now) is none
  expect as_of_now(Letter { ..youre_in, user_id: each("3", "gone") }, class, now) is none
  expect as_of_now(Letter { ..youre_in, news: :removed }, class, now) is none
  expect as_of_now(Letter { ..youre_in, user_id: "gone", news: :removed }, class, now)
    == some(:removed)
  expect as_of_now(Letter { ..youre_in, user_id: "3", news: :moved }, class, now) == some(:moved)
}

test "once a class is canceled, news of a move only goes to those who would have had it" {
  class = Class { ..sample_class(), signups: signups_from("L l"), is_canceled: true }
  now = each(class.starts - 1m, class.starts + 24h)
  moved = Letter {
    user_id: each("0", "1", "tess"),
    class_id: "1",
    news: :moved,
    former_day: march(9),
  }

  expect as_of_now(moved, class, now) == some(:canceled)
  expect as_of_now(Letter { ..moved, user_id: "gone" }, class, now) is none
  expect as_of_now(Letter { ..moved, news: :admitted(:lead) }, class, now) is none
  expect as_of_now(Letter { ..moved, former_day: none }, class, now) is none
}

test "a letter that an earlier release saved is still read" {
  expect json.decode_saved<Letter>(`{"dancer_id":"0","class_id":"1","news":"moved"}`)
    == Letter { user_id: "0", class_id: "1", news: :moved }
}
