// These scenes call the server directly, as anyone could.
import tasks
import server/scenarios { anonymous, wait }
import ./account { joined }
import ./course_studio { posted_course }
import ./dance_class { Details }
import ./fixtures { lindy_hop, march }
import ./inbox { told }
import ./main { play }

with scenarios

test "one press signs up for every open week, and leaving gives up just those" {
  play(() => {
    course = posted_course()
    (ann, cy, bo) = (course.add("Ann", :follow), course.add("Cy", :lead), course.add("Bo", :follow))
    expect told(ann) == ["You're in Lindy Hop on March 5, March 12 and March 19, following"]
    (signing_up, leaving) = (course.signing_up(:follow), course.leaving(ann))
    wait(120h)
    eve = joined("Eve")
    eve.send(signing_up)
    expect course.places(eve) == "- 2 2"
    expect course.week(1).page_for(eve).entries.map(it => it.name) == [none, none, none]
    expect course.week(2).page_for(eve).entries[0].name == "Ann"

    ann.send(leaving)
    expect [ann, cy, bo, eve].map(it => course.places(it))
      == ["follow - -", "lead lead lead", "1 follow follow", "- 1 1"]
    expect told(bo) == ["You're in Lindy Hop on March 12 and March 19, following"]
  })
}

test "whoever stands in keeps that week's place, and a dancer who comes back waits behind them" {
  play(() => {
    course = posted_course()
    (ann, cy, bo) = (course.add("Ann", :follow), course.add("Cy", :lead), course.add("Bo", :follow))
    course.miss(ann, 2)
    expect course.places(ann) == "follow - follow" and course.places(bo) == "1 follow 1"
    expect told(bo) == ["You're in Lindy Hop on March 12, following"]
    ann.send(course.coming_back(2))
    expect course.places(ann) == "follow 1 follow" and course.places(bo) == "1 follow 1"

    di = course.add("Di", :lead)
    expect [ann, bo].all(it => course.places(it) == "follow follow follow")
    expect [cy, di].all(it => course.places(it) == "lead lead lead")
    expect told(bo) == [
      "You're in Lindy Hop on March 5 and March 19, following",
      "You're in Lindy Hop on March 12, following",
    ]
    expect told(ann) == [
      "You're in Lindy Hop on March 12, following",
      "You're in Lindy Hop on March 5, March 12 and March 19, following",
    ]
  })
}

test "only someone whom an open week lists can come back, and only to an open week" {
  play(() => {
    course = posted_course()
    ann = course.add("Ann", :follow)
    expect ann.send(course.coming_back(2)) fails e and e.message.contains("already signed up")
    course.miss(ann, 2)
    course.tess.send(course.week(2).canceling())
    expect ann.send(course.coming_back(2)) fails e and e.message.contains("canceled")

    course.miss(ann, 3)
    wait(120h)
    for dancer in [ann, joined("Bo")] {
      expect dancer.send(course.coming_back(3)) fails e
        and e.message == "You aren't signed up for this course."
    }

    ann.send(course.signing_up(:lead))
    expect course.page_for(ann).weeks.map(it => it.summary.mine?.choice)
      == [some(:follow), none, some(:lead)]
  })
}

test "a dancer who comes back just as they change their choice ends up with one choice" {
  play(() => {
    course = posted_course()
    (ann, _) = (course.add("Ann", :follow), course.add("Cy", :lead))
    course.miss(ann, 2)
    requests = [course.coming_back(2), course.changing(ann, :either)]
    replies = simulate(only: [], () => tasks.map_index(2, i => ann.post_call(requests[i])))
    expect replies[0].status() == 200
    expect replies[1].status() == 200 or replies[1].contains("March 12: This course has just")
    choice: Choice = if replies[1].status() == 200 { :either } else { :follow }
    expect course.page_for(ann).weeks.all(it => it.summary.mine?.choice == choice)
  })
}

test "a change of choice is made in every open week that lists the dancer, or in none" {
  play(() => {
    course = posted_course()
    (ann, _) = (course.add("Ann", :follow), course.add("Cy", :lead))
    course.miss(ann, 2)
    bo = course.add("Bo", :follow)
    expect course.places(bo) == "1 follow 1"
    before = course.page_for(bo)
    expect bo.send(course.changing(bo, :lead, after: [1, 0, 1])) fails e
      and e.message.starts_with("March 12: Your place is for the other part.")
    expect course.page_for(bo) == before

    ann.send(course.changing(ann, :either))
    expect course.places(ann) == "follow - follow"
    expect course.page_for(ann).weeks.filter_map(it => it.summary.mine?.choice)
      == [:either, :either]

    ann.send(course.coming_back(2))
    expect course.places(ann) == "follow 1 follow"
    expect course.week(2).standing(ann).choice is :either
  })
}

test "a sign-up is refused with the date of the earliest week whose line is full" {
  play(() => {
    course = posted_course(size: 2)
    (ann, _) = (course.add("Ann", :follow), course.add("Cy", :lead))
    for number in 1..=50 { course.add("Follow{number}", :follow) }
    course.miss(ann, 1)
    eve = joined("Eve")
    expect eve.send(course.signing_up(:follow)) fails e
      and e.message == "March 12: The waiting list for that part is full."
    expect course.places(eve) == "- - -"
  })
}

test "nobody signs up, or changes their choice, for one week" {
  play(() => {
    course = posted_course()
    (ann, bo, week) = (course.add("Ann", :follow), joined("Bo"), course.week(2))
    expect bo.send(week.signing_up(:lead)) fails e and e.message.contains("whole course")
    expect ann.send(week.changing(:either, PlacesInLine { before: 1, after: 1 })) fails e
      and e.message.contains("whole course")
  })
}

test "each mistake about a course is refused in plain words" {
  play(() => {
    course = posted_course()
    (ann, bo, signing_up) = (course.add("Ann", :follow), joined("Bo"), course.signing_up(:lead))
    course.miss(ann, 1)
    expect ann.send(signing_up) fails e and e.message.starts_with("March 12: You've already signed")
    expect course.places(ann) == "- 1 1"
    expect course.tess.send(signing_up) fails e and e.message == "You're teaching this course."
    expect anonymous().send(signing_up) fails e and e.kind is :signed_out
    for call in [course.leaving(ann), course.changing(ann, :lead)] {
      expect bo.send(call) fails e and e.message == "You aren't signed up for this course."
    }
  })
}

test "a screen that's out of date about one week changes no week" {
  play(() => {
    course = posted_course()
    (ann, _, bo) = (course.add("Ann", :follow), course.add("Cy", :lead), course.add("Bo", :follow))
    (leaving, signing_up) = (course.leaving(bo), course.signing_up(:lead))
    course.miss(ann, 3)
    expect bo.send(leaving) fails e and e.message.starts_with("March 19: Your place has just")

    _ = course.tess.send(course.week(2).editing(Details { ..lindy_hop(4, 0), day: march(13) }))
    di = joined("Di")
    expect di.send(signing_up) fails e and e.message.starts_with("March 13: This class has just")

    changing = course.changing(bo, :either, after: [1, 1, 0])
    wait(120h)
    expect bo.send(changing) fails e and e.message.contains("just changed")
    expect course.places(bo) == "1 1 follow" and course.places(di) == "- - -"
  })
}

test "dancers who race for a course get in for all its weeks, or wait for them all" {
  play(() => {
    course = posted_course(size: 2)
    dancers = ["Ann", "Bo", "Cy", "Di"].map(name => joined(name))
    requests = [course.signing_up(:lead), course.signing_up(:follow)]
    replies =
      simulate(only: [], () => tasks.map_index(4, i => dancers[i].post_call(requests[i % 2])))
    expect replies.all(reply => reply.status() == 200)
    expect dancers.map(it => course.places(it)).sorted()
      == ["1 1 1", "1 1 1", "follow follow follow", "lead lead lead"]
  })
}

test "a sign-up is saved in every week or in none, and only once, even if the server crashes" {
  set_time_limit(120s)
  play(() => {
    course = posted_course()
    (ann, cy) = (course.add("Ann", :follow), joined("Cy"))
    (retrying, signing_up) = (cy.with_header("idempotency-key", "first"), course.signing_up(:lead))
    _ = simulate(() => retrying.post_call(signing_up))
    expect course.places(cy) is "- - -" | "lead lead lead"
    retrying.send(signing_up)
    expect course.places(cy) == "lead lead lead" and told(ann).size == 1
  })
}
