import test_tabs { css }
import time
import zone
import server/scenarios { checkpoint, wait }
import ./account { joined, signed_in }
import ./course_page
import ./course_studio { course_by, posted_course }
import ./fixtures { lindy_hop, march }
import ./inbox { first_paragraphs, told }
import ./main { play }
import ./studio { teacher }
import ./timetable

with scenarios

fn in_london(day: Int, hour: Int = 19) -> Details {
  Details {
    ..lindy_hop(4, 0),
    day: march(day),
    time: time.TimeOfDay { hour, minute: 30, second: 0, ms: 0 },
    zone: "Europe/London",
  }
}

test "a course's weeks keep their time when the clocks change, and a repeat follows the last" {
  play(() => {
    tess = teacher()
    id = tess.send(Server.course_teaching.post(Plan { first_week: in_london(16), week_count: 3 }))
    expect tess.send(Server.course_page.show(id)).weeks.map(it => "{it.summary.schedule.starts}")
      == ["2027-03-16T19:30:00.000Z", "2027-03-23T19:30:00.000Z", "2027-03-30T18:30:00.000Z"]

    april_6 = time.Date { year: 2027, month: 4, day: 6 }
    expect tess.send(Server.course_teaching.to_post(id))
      == Plan { first_week: Details { ..in_london(16), day: april_6 }, week_count: 3 }
  })
}

test "a course isn't posted if any of its weeks would be refused" {
  last_days = time.Date { year: 9999, month: 12, day: 20 }
  (first_week, message) = each(
    (in_london(21, hour: 1), "March 28: The clocks skip that time on that day."),
    (in_london(1, hour: 8), "March 1: That time has already passed."),
    (Details { ..lindy_hop(), day: last_days }, "The course would end after the year 9999."),
    (Details { ..lindy_hop(), zone: "Narnia" }, "Choose a time zone from the list."),
    (lindy_hop(7, 0), "With no imbalance allowed, the number of places has to be even."),
  )
  play(() => {
    tess = teacher()
    expect tess.send(Server.course_teaching.post(Plan { first_week, week_count: 3 })) fails e
      and e.message == message
    expect tess.send(Server.timetable.upcoming()).is_empty()
  })
}

test "a dancer can't post a course" {
  play(() => {
    posting = Server.course_teaching.post(Plan { first_week: lindy_hop(), week_count: 3 })
    expect joined("Ann").send(posting) fails e and e.kind is :forbidden
  })
}

test "canceling a course cancels its open weeks, unless one has changed since it was shown" {
  play(() => {
    course = posted_course()
    (tess, stale) = (copy course.tess, course.canceling())
    _ = tess.send(course.week(3).editing(Details { ..lindy_hop(4, 0), day: march(20) }))
    expect tess.send(stale) fails e and e.message.starts_with("March 20: This course has just")
    expect course.page_for(tess).weeks.all(it => it.summary.status is :open)

    canceling = course.canceling()
    for other in [joined("Ann"), teacher("Uma")] {
      expect other.send(canceling) fails e and e.kind is :forbidden
    }

    wait(120h)
    tess.send(canceling)
    expect course.page_for(tess).weeks.map(it => it.summary.status)
      == [:started, :canceled, :canceled]
    expect tess.send(canceling) fails e and e.message == "This course has no open weeks left."
  })
}

test "an edit changes only its fields, and each dancer hears once of the weeks that list them" {
  play(() => {
    course = posted_course()
    (tess, ann, cy) = (copy course.tess, course.add("Ann", :follow), course.add("Cy", :lead))
    course.miss(cy, 3)
    wait(1m)
    var since = checkpoint()
    _ = tess.send(course.week(2).editing(Details { ..lindy_hop(4, 0), day: march(13) }))
    wait(1m)
    moved = "Lindy Hop has a new time or place on"
    for (name, dancer) in [("Ann", ann), ("Cy", cy)] {
      expect told(dancer)[0] == "{moved} March 13 (instead of March 12)"
      expect first_paragraphs(since, name) == ["{moved} March 13 (instead of March 12)."]
    }

    since = checkpoint()
    _ = tess.send(course.editing(it => { it.venue = "Town Hall" }))
    wait(1m)
    expect course.page_for(ann).weeks.map(it => it.summary.details)
      == [5, 13, 19].map(day => Details { ..lindy_hop(4, 0), day: march(day), venue: "Town Hall" })
    expect told(ann).size == 3 and told(ann)[0] == "{moved} March 5, March 13 and March 19"
    expect told(cy).size == 2 and told(cy)[0] == "{moved} March 5 and March 13"
    expect first_paragraphs(since, "Ann") == ["{moved} March 5, March 13 and March 19."]
    expect first_paragraphs(since, "Cy") == ["{moved} March 5 and March 13."]

    tess.send(course.week(1).canceling())
    expect course.places(ann) == "follow follow follow" and course.places(cy) == "lead lead -"
  })
}

test "a week keeps its own time and venue until those are edited, and one that has started stays" {
  play(() => {
    course = posted_course()
    (tess, eight) = (copy course.tess, time.TimeOfDay { hour: 20, minute: 0, second: 0, ms: 0 })
    own = Details { ..lindy_hop(4, 0), day: march(26), time: eight, venue: "Town Hall" }
    _ = tess.send(course.week(2).editing(own))
    wait(120h)
    _ = tess.send(course.editing(it => {
      (it.title, it.about, it.limits.size) = ("Jive", "Hi", 8)
    }))

    edited = Details { ..lindy_hop(8, 0), title: "Jive", about: "Hi" }
    expect course.page_for(tess).weeks.map(it => it.summary.details) == [
      lindy_hop(4, 0),
      Details { ..edited, day: march(19) },
      Details { ..edited, day: march(26), time: eight, venue: "Town Hall" },
    ]
    expect tess.send(Server.course_teaching.to_post(course.id))?.first_week
      == Details { ..edited, day: time.Date { year: 2027, month: 4, day: 2 } }

    _ = tess.send(course.editing(it => { it.time.hour = 18 }))
    expect course.page_for(tess).weeks.map(it => zone.format("%d %R", it.summary.schedule.starts))
      == ["05 19:30", "19 18:30", "26 18:30"]
  })
}

test "an edit that one week refuses changes no week, and gives the date of the earliest" {
  play(() => {
    course = course_by(teacher(), in_london(14))
    (ann, cy) = (course.add("Ann", :follow), course.add("Cy", :lead))
    (_, _) = (course.add("Bo", :follow), course.add("Di", :lead))
    for dancer in [ann, cy] { course.miss(dancer, 1) }
    (before, heard) = (course.page_for(ann), told(ann))
    expect course.tess.send(course.editing(it => { it.limits.size = 2 })) fails e
      and e.message == "March 21: 4 dancers are already in, so it needs at least 4 places."
    expect course.tess.send(course.editing(it => { it.time.hour = 1 })) fails e
      and e.message == "March 28: The clocks skip that time on that day."
    expect course.page_for(ann) == before and told(ann) == heard
  })
}

test "one week can't be given its own title, description, zone or limits" {
  week = Details { ..lindy_hop(4, 0), day: march(12) }
  details = each(
    Details { ..week, title: "Jive" },
    Details { ..week, about: "Bring water." },
    Details { ..week, zone: "Europe/Berlin" },
    Details { ..week, limits: lindy_hop(6, 0).limits },
  )
  play(() => {
    course = posted_course()
    expect course.tess.send(course.week(2).editing(details)) fails e
      and e.message == "Only the day, time and venue can be changed for one week."
  })
}

test "only its teacher or an admin edits a course, and not from a form that's out of date" {
  play(() => {
    course = posted_course()
    editing = course.editing(it => { it.title = "Jive" })
    for other in [course.add("Ann", :lead), teacher("Uma")] {
      expect other.send(editing) fails e and e.kind is :forbidden
      expect other.send(Server.course_teaching.to_edit(course.id)) fails e and e.kind is :forbidden
    }

    _ = signed_in("admin").send(course.editing(it => { it.venue = "Town Hall" }))
    expect told(course.tess).size == 1
    expect course.tess.send(editing) fails e and e.code == "changed_elsewhere"
  })
}

test "a teacher posts a course by its form, sees it once on the timetable, and repeats it"
    with test_tabs {
  play(() => {
    tab = teacher().open_tab("/")
    tab.click("Post a course")
    for (field, typed) in [
      ("Title", "Tango"), ("Where", "Old Chapel"), ("Time zone", "Europe/London"),
      ("First day", "2027-03-21"), ("Starts at", "01:30"), ("Number of weeks", "13"),
    ] {
      tab.type(field, typed)
    }

    tab.click("Post course")
    expect tab.is_visible("Choose from 2 to 12 weeks.")
    tab.type("Number of weeks", "3")
    tab.click("Post course")
    expect tab.is_visible("March 28: The clocks skip that time on that day.")

    tab.type("First day", "2027-03-16")
    tab.type("Starts at", "19:30")
    tab.click("Post course")
    expect tab.texts(css(".when a")) == [
      "Week 1: Mar 16, 2027 at 7:30 PM",
      "Week 2: Mar 23, 2027 at 7:30 PM",
      "Week 3: Mar 30, 2027 at 7:30 PM (Europe/London time)",
    ]
    tab.click("Repeat")
    expect tab.value("First day") == "2027-04-06" and tab.value("Number of weeks") == "3"
    tab.visit("/")
    expect tab.texts(css("article h2")) == ["Tango"]
  })
}

test "the server refuses a course of too few weeks, or too many" {
  play(() => {
    tess = teacher()
    first_week = `{"title": "Tango", "venue": "Old Chapel", "about": "", "day": "2027-03-05", `
      + `"time": "19:30:00", "zone": "UTC", "limits": {"size": 4, "max_imbalance": 0}}`
    statuses = [1, 2, 12, 13].map(count => {
      body = "\{\"plan\": \{\"first_week\": {first_week}, \"week_count\": {count}}}"
      tess.post("/_calls/course_teaching/post", body).status()
    })

    expect statuses == [400, 200, 200, 400]
  })
}

test "a teacher edits and cancels one week from its page, and the rest from the course's"
    with test_tabs {
  play(() => {
    course = posted_course()
    tab = course.tess.open_tab(course.week(2).path())
    expect not tab.is_visible("Repeat")
    tab.click("Edit")
    expect not tab.is_visible("Title") and not tab.is_visible("Places")
    tab.type("Day", "2027-03-13")
    tab.click("Save")
    tab.click("One of a course of 3 weeks")
    tab.click("Edit")
    tab.type("Starts at", "20:00")
    tab.click("Save")
    expect tab.texts(css(".when a")) == [
      "Week 1: Mar 5, 2027 at 8:00 PM",
      "Week 2: Mar 13, 2027 at 8:00 PM",
      "Week 3: Mar 19, 2027 at 8:00 PM",
    ]

    tab.click("Week 1: Mar 5, 2027 at 8:00 PM")
    tab.click("Cancel week")
    tab.click("Yes, cancel it")
    tab.visit(course.path())
    expect tab.texts(css(".week .badge")) == ["Canceled"]
    tab.click("Cancel course")
    tab.click("Yes, cancel them")
    expect tab.texts(css(".week .badge")) == ["Canceled", "Canceled", "Canceled"]
    expect tab.is_visible("This course has no open weeks left.") and not tab.is_visible("Edit")
  })
}
