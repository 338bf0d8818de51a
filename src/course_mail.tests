import server/scenarios { checkpoint, kill, last_as_reply, start, wait }
import ./course_studio { posted_course }
import ./fixtures { lindy_hop, march, sample_class }
import ./inbox { first_paragraphs, mail_outage, mails, subjects }
import ./main { play }

with scenarios

test "one email gives the date, time and place of every week" {
  play(() => {
    course = posted_course()
    course.add("Ann", :either)
    since = checkpoint()
    course.add("Cy", :lead)
    wait(1m)
    expect mails(since, "Ann").size == 1
    mail = last_as_reply(mails(since, "Ann"))
    expect mail.header("subject") == "You're in Lindy Hop for 3 weeks, following"
    expect mail.body.lines() == [
      "You're in Lindy Hop on March 5, March 12 and March 19, following.",
      "",
      "Friday, March 5 at 7:30 PM (UTC time), Corn Hall",
      "Friday, March 12 at 7:30 PM (UTC time), Corn Hall",
      "Friday, March 19 at 7:30 PM (UTC time), Corn Hall",
      "",
      "You chose either, so your part may change without another email.",
      "",
      "https://app.example{course.path()}",
    ]
  })
}

test "an edit that moves a course and lets a dancer in is one email, with a line for each" {
  play(() => {
    course = posted_course(size: 2)
    (_, _, _) = (course.add("Ann", :follow), course.add("Cy", :lead), course.add("Bo", :follow))
    course.add("Di", :lead)
    wait(1m)
    since = checkpoint()
    _ = course.tess.send(course.editing(it => { (it.venue, it.limits.size) = ("Town Hall", 4) }))
    wait(1m)
    expect subjects(since, "Bo") == ["News about your weeks of Lindy Hop"]
    expect last_as_reply(mails(since, "Bo")).body.lines()[..2] == [
      "Lindy Hop has a new time or place on March 5, March 12 and March 19.",
      "You're in Lindy Hop on March 5, March 12 and March 19, following.",
    ]
    expect subjects(since, "Ann") == ["Lindy Hop has a new time or place for 3 weeks"]
  })
}

test "the subject for one week's move has only its new day, and the text has both" {
  play(() => {
    course = posted_course(max_imbalance: 1)
    (_, since) = (course.add("Ann", :follow), checkpoint())
    _ = course.tess.send(course.week(2).editing(Details { ..lindy_hop(4, 1), day: march(13) }))
    wait(1m)
    moved = "Lindy Hop has a new time or place on March 13"
    expect subjects(since, "Ann") == [moved]
    expect first_paragraphs(since, "Ann") == ["{moved} (instead of March 12)."]
  })
}

test "changes of part aren't emailed" {
  play(() => {
    course = posted_course(size: 10, max_imbalance: 1)
    course.add("Di", :either)
    since = checkpoint()
    (cy, _) = (course.add("Cy", :lead), course.add("Ann", :follow))
    course.miss(cy, 2)
    wait(1m)
    expect mails(since, "Di").is_empty()
  })
}

test "an email that was held up drops each week that's stale, and goes if none is left" {
  play(() => {
    course = posted_course(week_count: 5)
    (ann, bo, cy) =
      (course.add("Ann", :follow), course.add("Bo", :follow), course.add("Cy", :follow))
    wait(96h)
    since = mail_outage(() => {
      _ = course.tess.send(course.week(5).editing(Details { ..lindy_hop(4, 0), day: march(31) }))
      bo.send(course.changing(bo, :lead))
      course.miss(ann, 2)
      course.tess.send(course.week(3).canceling())
      cy.send(course.leaving(cy))
      kill()
      start([])

      wait(24h)
    })

    expect first_paragraphs(since, "Ann") == [
      "Lindy Hop has a new time or place on March 31 (instead of April 2).",
      "Lindy Hop is canceled on March 19.",
      "You're in Lindy Hop on March 26 and March 31, following.",
    ]
    expect first_paragraphs(since, "Cy") == ["Lindy Hop is canceled on March 19."]
  })
}

test "a week's held-up move goes beside the email that cancels the whole course" {
  play(() => {
    course = posted_course(size: 2)
    (_, _, _) = (course.add("Ann", :follow), course.add("Cy", :lead), course.add("Bo", :follow))
    wait(1m)
    since = mail_outage(() => {
      _ = course.tess.send(course.week(2).editing(Details { ..lindy_hop(2, 0), day: march(13) }))
      course.tess.send(course.canceling())
    })

    moved = "Lindy Hop is canceled on March 13 (moved from March 12)"
    expect mails(since, "Ann").map(it => (it.header("subject"), copy it.body.lines()[0])).sorted()
      == [
        (
          "Lindy Hop is canceled for 3 weeks",
          "Lindy Hop is canceled on March 5, March 13 and March 19.",
        ),
        (moved, "{moved}."),
      ]
  })
}

test "a move that an earlier release queued still goes once its week is canceled" {
  letter = json.decode_saved<CourseLetter>(
    `{"user_id":"tess","course_id":"c","lines":[{"letter":`
      + `{"dancer_id":"tess","class_id":"1","news":"moved"},"former_day":"2027-03-04"}]}`
  )
  week = Class { ..sample_class(), is_canceled: true }
  expect as_of_now(letter.lines[0], week)?.week.sentence("Jive")
    == "Jive is canceled on March 5 (moved from March 4)"
}
