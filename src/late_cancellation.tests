// A class or a week is canceled while the news of its move is still unsent.
import server/scenarios { Checkpoint, checkpoint, kill, set_peer, start, wait }
import ./course_studio { posted_course }
import ./dance_class { Details }
import ./fixtures { lindy_hop, march }
import ./inbox { first_paragraphs, mail_outage, subjects }
import ./main { play }
import ./studio { Posted, posted_by, teacher }

with scenarios

// A class or a week on March 12, which Ann is in.
fn on_march_12(is_week: Bool) -> Posted {
  if is_week {
    course = posted_course(max_imbalance: 1)
    course.add("Ann", :lead)
    course.week(2)
  } else {
    single = posted_by(teacher(), Details { ..lindy_hop(), day: march(12) })
    single.add("Ann", :lead)
    single
  }
}

type Day = Int where 12 <= it <= 14
type Revision = day(Day) | venue

fn revise(class: Posted, revision: Revision) {
  was = class.seen_by(class.tess).details
  _ = class.tess.send(class.editing(match revision {
    :day(day) => Details { ..was, day: march(day) }
    :venue => Details { ..was, venue: "{was.venue} 2" }
  }))
}

// All of this happens while mail is down, and the server restarts before it's back.
fn revise_and_cancel(class: Posted, revisions: [Revision]) -> Checkpoint {
  mail_outage(() => {
    for revision in revisions { revise(class, revision) }
    class.tess.send(class.canceling())
    wait(1h)
    kill()
    start([])
  })
}

test "the email about a move to another day still goes, and one about a new venue doesn't" {
  is_week = each(true, false)
  (revision, expected) = each(
    (
      Revision.day(13),
      "Lindy Hop is canceled on March 13; Lindy Hop is canceled on March 13 (moved from March 12)",
    ),
    (Revision.venue, "Lindy Hop is canceled on March 12"),
  )
  play(() => {
    since = revise_and_cancel(on_march_12(is_week), [revision])
    expect subjects(since, "Ann").join("; ") == expected
    if is_week {
      expect first_paragraphs(since, "Ann").map(it => it.replace(".", "")).sorted().join("; ")
        == expected
    }
  })
}

test "whatever came before a cancellation, Ann is emailed each day that it was moved from" (
  revisions: [Revision; 3],
) {
  set_time_limit(120s)
  is_week = each(true, false)
  play(() => {
    sent = subjects(revise_and_cancel(on_march_12(is_week), revisions), "Ann")
    var day = 12, days_left = List<Int>()
    for revision in revisions {
      if revision is :day(next) and next != day {
        days_left.push(day)
        day = next
      }
    }

    // She last heard that it's on March 12, and mustn't turn up then.
    expect sent.any(it => it.contains("is canceled") and it.contains("March 12"))

    canceled = "Lindy Hop is canceled on March {day}"
    moves = days_left.filter(it => it != day).map(it => "{canceled} (moved from March {it})")
    expect sent == (moves + [canceled]).sorted()
  })
}
