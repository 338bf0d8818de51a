import test_tabs { css }
import server/scenarios { wait }
import ./account { joined }
import ./course_studio { posted_course }
import ./dance_class { Details }
import ./fixtures { lindy_hop, march }
import ./main { play }

with scenarios, test_tabs

test "a course's page gives each week's date, numbers and balance, and the reader's place" {
  play(() => {
    course = posted_course(size: 6, max_imbalance: 1, week_count: 4)
    leads = ["Al", "Bo", "Cy"].map(name => course.add(name, :lead))
    di = course.add("Di", :follow)
    course.miss(di, 2)
    for lead in leads[..2] { course.miss(lead, 3) }
    moved = Details { ..lindy_hop(), day: march(20), venue: "Town Hall" }
    _ = course.tess.send(course.week(2).editing(moved))
    course.tess.send(course.week(4).canceling())
    wait(120h)

    tab = leads[2].open_tab("/")
    expect tab.texts(css("article .badge")) == ["You're in for 1 week and waiting for 1"]
    tab.click("Lindy Hop")
    expect tab.texts(css(".facts li"))
      == ["Course with 2 of 4 weeks left", "Corn Hall", "With Tess"]
    expect tab.texts(css(".when a")) == [
      "Week 1: Mar 5, 2027 at 7:30 PM",
      "Week 2: Mar 19, 2027 at 7:30 PM",
      "Week 3: Mar 20, 2027 at 7:30 PM",
      "Week 4: Mar 26, 2027 at 7:30 PM",
    ]
    expect tab.texts(css(".when > small")) == ["At Town Hall"]
    expect tab.texts(css(".week .badge"))
      == ["Closed", "1st lead in line", "In, leading", "1st lead in line", "Canceled"]
    expect tab.texts(css(".week .balance small")) == [
      "2 leads, 1 follow, 1 waiting",
      "3 of 6 places, 1 extra lead",
      "1 lead, 1 follow",
      "2 of 6 places, even",
      "2 leads, 0 follows, 1 waiting",
      "2 of 6 places, out of balance with 2 extra leads",
      "2 leads, 1 follow, 1 waiting",
      "3 of 6 places, 1 extra lead",
    ]

    tab.click("Week 3: Mar 20, 2027 at 7:30 PM")
    expect tab.texts(css(".leads .name")) == ["Al", "Bo"]
    expect tab.texts(css("#waiting small")) == ["Needs 2 follows or flexible dancers to sign up"]
  })
}

test "a wrong address is explained" {
  play(() => {
    expect joined("Ann").open_tab("/courses/waltz").is_visible("There's no such course.")
  })
}
