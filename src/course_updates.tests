// What people are told about a course.
import test_tabs { css }
import server/scenarios
import ./account { signed_in }
import ./course_studio { course_by, posted_course }
import ./dance_class { Details }
import ./fixtures { lindy_hop, march }
import ./inbox { told, updates_of }
import ./main { play }
import ./updates

with scenarios

test "one action gives one update, with the dates of the weeks that it changed" with test_tabs {
  play(() => {
    (course, admin) = (posted_course(week_count: 4), signed_in("admin"))
    _ = admin.send(course.week(2).editing(Details { ..lindy_hop(4, 0), day: march(20) }))
    admin.send(course.week(1).canceling())
    admin.send(course.canceling())
    expect told(course.tess) == [
      "Lindy Hop is canceled on March 19, March 20 and March 26",
      "Lindy Hop is canceled on March 5",
      "Lindy Hop has a new time or place on March 20 (instead of March 12)",
    ]

    tab = course.tess.open_tab("/updates")
    expect tab.texts(css(".updates a")) == told(course.tess)
    expect tab.attribute(css(".updates li:first-child a"), "href") == course.path()
    expect tab.texts(css("nav .badge")) == ["3"]
    tab.click("Mark all as read")
    expect tab.count(css(".badge")) == 0
  })
}

test "changes of part are replaced week by week, and an update with no week left goes" {
  play(() => {
    course = posted_course(size: 10, max_imbalance: 1)
    (di, cy, _) = (course.add("Di", :either), course.add("Cy", :lead), course.add("Ann", :follow))
    expect told(di) == ["You're now following in Lindy Hop on March 5, March 12 and March 19"]
    di.send(Server.updates.mark_read(updates_of(di)[0].id))
    course.miss(cy, 2)
    expect told(di) == [
      "You're now leading in Lindy Hop on March 12",
      "You're now following in Lindy Hop on March 5 and March 19",
    ]
    expect updates_of(di).map(it => it.is_new) == [true, false]

    cy.send(course.leaving(cy))
    expect told(di) == [
      "You're now leading in Lindy Hop on March 5 and March 19",
      "You're now leading in Lindy Hop on March 12",
    ]
  })
}

test "an update about twelve weeks is one of the 50, and one that replaces it pushes none out" {
  play(() => {
    course = posted_course(size: 10, max_imbalance: 1, week_count: 12)
    other = course_by(course.tess, Details { ..lindy_hop(), title: "Tango" })
    di = course.add("Di", :either)
    di.send(other.signing_up(:lead))
    other.tess.send(other.canceling())
    for room in 1..=48 {
      _ = course.tess.send(course.week(1).editing(Details { ..lindy_hop(10, 1), venue: "{room}" }))
    }

    (cy, _) = (course.add("Cy", :lead), course.add("Ann", :follow))
    cy.send(course.leaving(cy))
    expect told(di).size == 50 and told(di)[0].starts_with("You're now leading")
    expect told(di)[49] == "Tango is canceled on March 5, March 12 and March 19"

    course.tess.send(course.canceling())
    expect told(di).size == 50 and told(di).all(it => not it.contains("Tango"))
  })
}
