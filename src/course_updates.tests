// What people are told about a course.
import test_tabs { css }
import server/scenarios
import ./account { signed_in }
import ./course_studio { posted_course, told }
import ./dance_class { Details }
import ./fixtures { lindy_hop, march }
import ./main { play }

with scenarios

test "one action gives one update, with the dates of the weeks that it changed" with test_tabs {
  play(() => {
    (course, admin) = (posted_course(week_count: 4), signed_in("admin"))
    _ = admin.send(course.week(2).editing(Details { ..lindy_hop(4, 0), day: march(20) }))
    admin.send(course.week(1).canceling())
    admin.send(course.canceling())
    expect told(course.tess) == [
      "Lindy Hop is canceled on March 19, March 20 and March 26",
      "Lindy Hop is canceled on March 5",
      "Lindy Hop has a new time or place on March 20 (instead of March 12)",
    ]

    tab = course.tess.open_tab("/updates")
    expect tab.texts(css(".updates a")) == told(course.tess)
    expect tab.attribute(css(".updates li:first-child a"), "href") == course.path()
    expect tab.texts(css("nav .badge")) == ["3"]
    tab.click("Mark all as read")
    expect tab.count(css(".badge")) == 0
  })
}
