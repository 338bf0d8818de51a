import test_tabs { css }
import server/scenarios { wait }
import ./account { joined }
import ./course_studio { posted_course }
import ./dance_class { Details }
import ./fixtures { lindy_hop, march }
import ./main { play }
import ./studio { lists }

with scenarios, test_tabs

test "a course's page gives each week's date, numbers and balance, and the reader's place" {
  play(() => {
    course = posted_course(size: 6, max_imbalance: 1, week_count: 4)
    leads = ["Al", "Bo", "Cy"].map(name => course.add(name, :lead))
    di = course.add("Di", :follow)
    course.miss(di, 2)
    for lead in leads[..2] { course.miss(lead, 3) }
    moved = Details { ..lindy_hop(), day: march(20), venue: "Town Hall" }
    _ = course.tess.send(course.week(2).editing(moved))
    course.tess.send(course.week(4).canceling())
    wait(120h)

    tab = leads[2].open_tab("/")
    expect tab.texts(css("article .badge")) == ["You're in for 1 week and waiting for 1"]
    tab.click("Lindy Hop")
    expect tab.texts(css(".facts li"))
      == ["Course with 2 of 4 weeks left", "Corn Hall", "With Tess"]
    expect tab.texts(css(".when a")) == [
      "Week 1: Mar 5, 2027 at 7:30 PM",
      "Week 2: Mar 19, 2027 at 7:30 PM",
      "Week 3: Mar 20, 2027 at 7:30 PM",
      "Week 4: Mar 26, 2027 at 7:30 PM",
    ]
    expect tab.texts(css(".when > small")) == ["At Town Hall"]
    expect tab.texts(css(".week .badge"))
      == ["Closed", "1st lead in line", "In, leading", "1st lead in line", "Canceled"]
    expect tab.texts(css(".week .balance small")) == [
      "2 leads, 1 follow, 1 waiting",
      "3 of 6 places, 1 extra lead",
      "1 lead, 1 follow",
      "2 of 6 places, even",
      "2 leads, 0 follows, 1 waiting",
      "2 of 6 places, out of balance with 2 extra leads",
      "2 leads, 1 follow, 1 waiting",
      "3 of 6 places, 1 extra lead",
    ]

    tab.click("Week 3: Mar 20, 2027 at 7:30 PM")
    expect tab.texts(css(".leads .name")) == ["Al", "Bo"]
    expect tab.texts(css("#waiting small")) == ["Needs 2 follows or flexible dancers to sign up"]
  })
}

test "each button says which weeks a dancer would be in for, and so it turns out" {
  play(() => {
    course = posted_course()
    (ann, _, bo) = (course.add("Ann", :follow), course.add("Cy", :lead), joined("Bo"))
    course.miss(ann, 2)
    tab = bo.open_tab(course.path())
    expect tab.texts(css("#offer-follow span")) == [
      "March 5 and March 19: You'd wait, as the 1st follow in line.",
      "March 12: You'd be in, following.",
    ]
    tab.click("Sign up as follow")
    expect tab.texts(css(".week .badge"))
      == ["1st follow in line", "In, following", "1st follow in line"]
    expect tab.texts(css(".standing h2")) == ["You're in for 1 week and waiting for 2"]

    tab.click("Change what you signed up as")
    expect tab.is_disabled("Change to lead")
    expect tab.texts(css("#offer-lead"))[0]
      .starts_with("March 12: Your place is for the other part")
    expect tab.texts(css("#offer-either span")) == [
      "March 5 and March 19: You'd wait, as the 1st flexible dancer in line.",
      "March 12: You'd be in, following.",
    ]
    tab.click("Change to either")
    expect tab.texts(css(".week .badge"))
      == ["1st flexible dancer in line", "In, following", "1st flexible dancer in line"]

    tab.click("Leave course")
    tab.click("Stay")
    expect course.places(bo) == "1 follow 1"
    tab.click("Leave course")
    tab.click("Yes, leave")
    expect course.places(bo) == "- - -" and tab.is_visible("Sign up as lead")
    expect not course.tess.open_tab(course.path()).is_visible("Sign up as lead")
  })
}

test "a course's page tells a waiting dancer what to expect, and what a change would cost" {
  play(() => {
    course = posted_course(size: 2)
    (ann, _, bo) = (course.add("Ann", :follow), course.add("Cy", :lead), course.add("Bo", :follow))
    tab = bo.open_tab(course.path())
    expect tab.is_visible("You're waiting for 3 weeks")
    expect tab.is_visible(
      "We'll email you if you get in. Open a week to see what would let you in."
    )
    for (dancer, warning) in [
      (bo, "In each week that you're waiting for, you'd give up your place in line."),
      (ann, "You'd keep your places."),
    ] {
      own = dancer.open_tab(course.path())
      own.click("Change what you signed up as")
      expect own.is_visible(warning)
    }
  })
}

test "a follow who can't change to lead is told to leave the course, and not to withdraw" {
  play(() => {
    course = posted_course(size: 10, max_imbalance: 1)
    ann = course.add("Ann", :follow)
    tab = ann.open_tab(course.path())
    tab.click("Change what you signed up as")
    refusal = "March 5: Your place is for the other part. Leave the course, and then sign up again."
    expect tab.is_disabled("Change to lead") and tab.texts(css("#offer-lead")) == [refusal]
    expect ann.send(course.changing(ann, :lead)) fails e and e.message == refusal
  })
}

test "missing a week warns that the place may go, and coming back says what it would lead to" {
  is_on_weeks_page = each(false, true)
  play(() => {
    course = posted_course()
    (ann, _, bo) = (course.add("Ann", :follow), course.add("Cy", :lead), course.add("Bo", :follow))
    tab = ann.open_tab(if is_on_weeks_page { course.week(2).path() } else { course.path() })
    tab.click("I can't come on March 12")
    expect tab.screen().contains("Your place that week may go to someone else")
    tab.click("Stay")
    expect course.places(ann) == "follow follow follow"
    tab.click("I can't come on March 12")
    tab.click("Yes, miss it")
    expect course.places(ann) == "follow - follow" and course.places(bo) == "1 follow 1"
    if is_on_weeks_page {
      expect lists(tab) == ["A lead", "A follow", ""]
      expect tab.is_visible("You'll see names once you're on this week's list.")
    } else {
      expect tab.texts(css(".standing h2")) == ["You're in for 2 weeks and missing 1"]
      expect tab.texts(css(".week .badge")) == ["In, following", "Not coming", "In, following"]
    }

    expect tab.texts(css(".comeback small")) == ["You'd wait, as the 1st follow in line."]
    tab.click("I can come after all on March 12")
    expect course.places(ann) == "follow 1 follow"
  })
}

test "a waiting dancer is warned before missing a week, whose page says who isn't on its list" {
  play(() => {
    course = posted_course(size: 2)
    (ann, _, bo) = (course.add("Ann", :follow), course.add("Cy", :lead), course.add("Bo", :follow))
    tab = bo.open_tab(course.path())
    tab.click("I can't come on March 12")
    expect tab.is_visible(
      "You'll lose your place in line for that week. "
        + "If you can come after all, you'll go to the end of its list."
    )
    tab.click("Stay")
    expect course.places(bo) == "1 1 1"

    course.miss(ann, 2)
    week = course.week(2).path()
    expect ann.open_tab(week).is_visible("You're missing this week")
    expect joined("Eve").open_tab(week).is_visible("Dancers sign up for the whole course")
  })
}

test "a course that's still under Yours has no room for attendance once no week is open" {
  play(() => {
    course = posted_course()
    ann = course.add("Ann", :follow)
    expect ann.open_tab(course.path()).count(css(".attendance")) == 3
    course.tess.send(course.canceling())
    expect ann.open_tab("/?show=yours").count(css("article")) == 1
    expect ann.open_tab(course.path()).count(css(".attendance")) == 0
  })
}

test "a dancer who misses their last open week is warned, and is then offered a fresh sign-up" {
  play(() => {
    course = posted_course()
    (_, cy) = (course.add("Ann", :follow), course.add("Cy", :lead))
    course.miss(cy, 3)
    course.tess.send(course.week(1).canceling())
    tab = cy.open_tab(course.path())
    expect not tab.is_visible("I can't come on March 5")
    tab.click("I can't come on March 12")
    expect tab.screen().contains("you'll have left the course")
    tab.click("Yes, miss it")
    expect tab.count(css(".week button")) == 0
    expect tab.texts(css("#offer-lead")) == ["March 12 and March 19: You'd be in, leading."]
    tab.visit("/?show=yours")
    expect tab.count(css("article")) == 0

    tab.visit(course.week(2).path())
    expect not tab.is_visible("Sign up as lead")
    tab.click("Go to the course to sign up")
    tab.click("Sign up as lead")
    expect tab.texts(css(".standing h2")) == ["You're in for 2 weeks"]
  })
}

test "no button offers a course if one week's line is full" {
  play(() => {
    course = posted_course(size: 2)
    (ann, _) = (course.add("Ann", :follow), course.add("Cy", :lead))
    for number in 1..=50 { course.add("Follow{number}", :follow) }
    course.miss(ann, 1)
    tab = joined("Eve").open_tab(course.path())
    expect tab.texts(css("#offer-follow")) == ["March 12: The waiting list for that part is full."]
    expect tab.is_disabled("Sign up as follow") and not tab.is_disabled("Sign up as lead")
  })
}

test "a wrong address is explained" {
  play(() => {
    expect joined("Ann").open_tab("/courses/waltz").is_visible("There's no such course.")
  })
}
