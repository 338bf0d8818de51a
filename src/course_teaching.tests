import time
import server/scenarios
import ./account { joined }
import ./course_page
import ./course_studio { posted_course }
import ./fixtures { lindy_hop, march }
import ./main { play }
import ./studio { teacher }
import ./timetable

with scenarios

fn in_london(day: Int, hour: Int = 19) -> Details {
  Details {
    ..lindy_hop(4, 0),
    day: march(day),
    time: time.TimeOfDay { hour, minute: 30, second: 0, ms: 0 },
    zone: "Europe/London",
  }
}

test "a course's weeks keep their time when the clocks change, and a repeat follows the last" {
  play(() => {
    tess = teacher()
    id = tess.send(Server.course_teaching.post(Plan { first_week: in_london(16), week_count: 3 }))
    expect tess.send(Server.course_page.show(id)).weeks.map(it => "{it.summary.schedule.starts}")
      == ["2027-03-16T19:30:00.000Z", "2027-03-23T19:30:00.000Z", "2027-03-30T18:30:00.000Z"]

    april_6 = time.Date { year: 2027, month: 4, day: 6 }
    expect tess.send(Server.course_teaching.to_post(id))
      == Plan { first_week: Details { ..in_london(16), day: april_6 }, week_count: 3 }
  })
}

test "a course isn't posted if any of its weeks would be refused" {
  last_days = time.Date { year: 9999, month: 12, day: 20 }
  (first_week, message) = each(
    (in_london(21, hour: 1), "March 28: The clocks skip that time on that day."),
    (in_london(1, hour: 8), "March 1: That time has already passed."),
    (Details { ..lindy_hop(), day: last_days }, "The course would end after the year 9999."),
    (Details { ..lindy_hop(), zone: "Narnia" }, "Choose a time zone from the list."),
    (lindy_hop(7, 0), "With no imbalance allowed, the number of places has to be even."),
  )
  play(() => {
    tess = teacher()
    expect tess.send(Server.course_teaching.post(Plan { first_week, week_count: 3 })) fails e
      and e.message == message
    expect tess.send(Server.timetable.upcoming()).is_empty()
  })
}

test "a dancer can't post a course" {
  play(() => {
    posting = Server.course_teaching.post(Plan { first_week: lindy_hop(), week_count: 3 })
    expect joined("Ann").send(posting) fails e and e.kind is :forbidden
  })
}

test "canceling a course cancels its open weeks, unless one has changed since it was shown" {
  play(() => {
    course = posted_course()
    (tess, stale) = (copy course.tess, course.canceling())
    _ = tess.send(course.week(3).editing(Details { ..lindy_hop(4, 0), day: march(20) }))
    expect tess.send(stale) fails e and e.message.starts_with("March 20: This course has just")
    expect course.page_for(tess).weeks.all(it => it.summary.status is :open)

    canceling = course.canceling()
    for other in [joined("Ann"), teacher("Uma")] {
      expect other.send(canceling) fails e and e.kind is :forbidden
    }

    scenarios.wait(120h)
    tess.send(canceling)
    expect course.page_for(tess).weeks.map(it => it.summary.status)
      == [:started, :canceled, :canceled]
    expect tess.send(canceling) fails e and e.message == "This course has no open weeks left."
  })
}
