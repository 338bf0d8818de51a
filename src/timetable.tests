import test_tabs { css, open_tab }
import server/scenarios { TestClient, anonymous, wait }
import ./account { join_by_form, joined, signed_in }
import ./course_studio { course_by, posted_course }
import ./dance_class { Details }
import ./fixtures { lindy_hop, march }
import ./main { play }
import ./studio { posted, posted_by }
import ./teaching

with scenarios

test "a visitor sees no classes until they've joined" with test_tabs {
  play(() => {
    expect anonymous().send(Server.timetable.upcoming()) fails e and e.kind is :signed_out
    tab = open_tab("/")
    join_by_form(tab, "ann")
    expect tab.is_visible("No classes are coming up yet.")
  })
}

test "a card counts and draws who is in, and says who there's room for" with test_tabs {
  play(() => {
    class = posted(size: 8)
    for name in ["Ann", "Bo", "Cy", "Di"] { class.add(name, :lead) }
    class.add("Ed", :follow)
    flo = class.add("Flo", :either)
    tab = joined("Gus").open_tab("/")
    expect tab.is_visible("3 leads, 2 follows, 1 waiting") and tab.is_visible("Follows wanted")
    dots = [
      css(".leads .lead"), css(".leads .either"), css(".leads .free"),
      css(".follows .follow"), css(".follows .either"), css(".follows .free"),
    ]
    expect dots.map(it => tab.count(it)) == [3, 0, 1, 1, 1, 2]
    expect flo.open_tab("/").is_visible("You're in, following")
    expect class.add("Hal", :lead).open_tab("/").is_visible("You're waiting")
  })
}

test "a card's badge follows a class as it fills" with test_tabs {
  play(() => {
    (class, onlooker) = (posted(size: 2, max_imbalance: 0), joined("Gus"))
    expect onlooker.open_tab("/").texts(css(".badge")) == ["2 places left"]
    class.add("Ann", :follow)
    expect onlooker.open_tab("/").texts(css(".badge")) == ["Leads wanted"]
    class.add("Bo", :lead)
    expect onlooker.open_tab("/").texts(css(".badge")) == ["Full"]
  })
}

test "classes are listed soonest first, and then move to the past of those who were in them"
    with test_tabs {
  play(() => {
    class = posted()
    _ = class.tess.send(Server.teaching.post(Details {
      ..lindy_hop(),
      title: "Tango",
      day: march(2),
    }))

    _ = class.tess.send(Server.teaching.post(Details {
      ..lindy_hop(),
      title: "Salsa",
      day: march(9),
    }))

    ann = class.add("Ann", :lead)
    var tab = ann.open_tab("/")
    expect tab.texts(css("article h2")) == ["Tango", "Lindy Hop", "Salsa"]
    tab.click("Yours")
    expect tab.texts(css("article h2")) == ["Lindy Hop"]
    tess = class.tess.open_tab("/?show=yours")
    expect tess.texts(css("article h2")) == ["Tango", "Lindy Hop", "Salsa"]

    tess.close()
    tab.close()
    wait(120h)
    tab = ann.open_tab("/")
    expect tab.texts(css("article h2")) == ["Salsa"]
    tab.click("Your past classes")
    expect tab.texts(css("article h2")) == ["Lindy Hop"]
    expect class.tess.send(Server.timetable.past()).map(it => it.details.title)
      == ["Lindy Hop", "Tango"]
  })
}

// The title and the day of each card under "Coming up", and then under "Your past classes".
fn cards(person: TestClient) -> List<Text> {
  [Server.timetable.upcoming(), Server.timetable.past()].map(
    call => person.send(call).map(it => "{it.details.title} {it.details.day.day}").join(", ")
  )
}

test "a course is shown once, at its next week, and is past once all its weeks are" with test_tabs {
  play(() => {
    course = posted_course(week_count: 4)
    tess = copy course.tess
    _ = posted_by(tess, Details { ..lindy_hop(), title: "Tango", day: march(9) })
    expect cards(tess) == ["Lindy Hop 5, Tango 9", ""]
    for number in [2, 4] { tess.send(course.week(number).canceling()) }

    wait(march(5).at(lindy_hop().time) - Clock.now())
    expect cards(tess) == ["Tango 9, Lindy Hop 19", ""]
    tab = tess.open_tab("/")
    expect tab.texts(css("article:last-of-type .facts li"))
      == ["Mar 19, 2027 at 7:30 PM", "Corn Hall", "With Tess", "Course with 1 of 4 weeks left"]
    tab.close()

    wait(336h + 1h)
    expect cards(tess) == ["Lindy Hop 19", "Tango 9"]
    wait(24h)
    expect cards(tess) == ["Lindy Hop 26", "Tango 9"]
    wait(168h)
    expect cards(tess) == ["", "Lindy Hop 19, Tango 9"]
  })
}

test "a course's badge warns just those who wait for one of its weeks" with test_tabs {
  play(() => {
    course = posted_course(size: 2)
    (ann, _, bo) = (course.add("Ann", :follow), course.add("Cy", :lead), course.add("Bo", :follow))
    course.miss(ann, 2)
    expect ann.open_tab("/").texts(css(".badge.success")) == ["You're in for 2 weeks and missing 1"]
    expect bo.open_tab("/").texts(css(".badge.warning"))
      == ["You're in for 1 week and waiting for 2"]
    expect joined("Eve").open_tab("/").texts(css(".badge")) == ["Full"]
  })
}

test "a course counts as one of the 50 past classes" {
  play(() => {
    tess = posted_course().tess
    for number in 1..=50 {
      _ = course_by(tess, Details { ..lindy_hop(), title: "{number}" }, 2)
    }

    wait(500h)
    past = tess.send(Server.timetable.past()).map(it => copy it.details.title)
    expect past == ["Lindy Hop"] + List.filled_by(49, i => "{50 - i}")
  })
}

// The badge of each card under "Yours".
fn yours(person: TestClient) -> List<Text> {
  tab = person.open_tab("/?show=yours")
  badges = tab.texts(css("article .badge"))
  tab.close()
  badges
}

test "a canceled course is under Yours for a dancer who was missing its next week" with test_tabs {
  has_begun = each(false, true)
  play(() => {
    course = posted_course(size: 4, max_imbalance: 1)
    (ann, bo, cy) = (course.add("Ann", :follow), course.add("Bo", :follow), course.add("Cy", :lead))
    if has_begun { wait(120h) }
    course.miss(ann, if has_begun { 2 } else { 1 })
    bo.send(course.leaving(bo))
    course.tess.send(course.canceling())
    expect yours(ann) == ["Canceled"] and yours(cy) == ["Canceled"] and yours(bo).is_empty()
  })
}

// Each number from 0 to 7 stands for a set of a course's three weeks.
fn weeks_in(set: Int) -> List<Int> { [1, 2, 3].filter(week => (set >> (week - 1)) % 2 == 1) }

fn start_of(week: Int) -> Moment { march(7 * week - 2).at(lindy_hop().time) }

test "Yours goes by a course's open weeks, or with none by those that aren't past" with test_tabs {
  set_time_limit(180s)
  canceled = weeks_in(each(0..8))
  play(() => {
    course = posted_course(size: 2)
    for set in 0..8 {
      dancer = course.add("Dancer{set}", :either)
      for week in 1..=3 {
        if not weeks_in(set).has(week) { course.miss(dancer, week) }
      }
    }

    for week in canceled { course.tess.send(course.week(week).canceling()) }

    // It's looked at before the course, during each week, and just after each is past.
    for now in [Clock.now()] + [1, 2, 3].flat_map(it => [start_of(it) + 2h, start_of(it) + 4h]) {
      wait(now - Clock.now())
      open = [1, 2, 3].filter(it => now < start_of(it) and not canceled.has(it))
      counted = if open.is_empty() { [1, 2, 3].filter(it => now < start_of(it) + 3h) } else { open }
      for set in 0..8 {
        expect yours(signed_in("Dancer{set}")).size == Int(weeks_in(set).any(it => counted.has(it)))
      }
    }
  })
}
