// These scenes call the server directly, as anyone could.
import tasks
import server/scenarios { anonymous, kill, start, wait }
import ./account { joined }
import ./fixtures { each_small_class, parts_of, sample_class }
import ./main { play }
import ./model { Dancer }
import ./studio { posted }

with scenarios

test "a flexible dancer brings a lead off the waiting list, and a withdrawal sends nobody back" {
  play(() => {
    class = posted()
    (ann, bo, cy) = (class.add("Ann", :lead), class.add("Bo", :lead), class.add("Cy", :lead))
    expect class.parts([ann, bo, cy]) == ["lead", "waiting", "waiting"]
    di = class.add("Di", :either)
    expect class.parts([ann, bo, cy, di]) == ["lead", "lead", "waiting", "follow"]
    di.send(class.withdrawing(di))
    expect class.parts([ann, bo, cy]) == ["lead", "lead", "waiting"]
  })
}

test "each mistake is refused in plain words" {
  play(() => {
    class = posted()
    (ann, bo) = (class.add("Ann", :lead), joined("Bo"))
    signing_up = class.signing_up(:follow)
    expect ann.send(signing_up) fails e and e.message == "You've already signed up for this class."
    expect class.tess.send(signing_up) fails e and e.message == "You're teaching this class."
    expect anonymous().send(signing_up) fails e and e.kind is :signed_out
    expect bo.send(class.withdrawing(ann)) fails e
      and e.message == "You aren't signed up for this class."
  })
}

test "the list closes when the class starts" {
  play(() => {
    class = posted()
    (ann, bo) = (joined("Ann"), joined("Bo"))
    wait(class.seen_by(ann).schedule.starts - Clock.now() - 1m)
    ann.send(class.signing_up(:lead))
    wait(1m)
    started = "This class has already started."
    expect bo.send(class.signing_up(:follow)) fails e and e.message == started
    expect ann.send(class.changing(:either)) fails e and e.message == started
    expect ann.send(class.withdrawing(ann)) fails e and e.message == started
  })
}

test "someone who leaves the waiting list just as they get in doesn't lose the place" {
  play(() => {
    class = posted(max_imbalance: 0)
    ann = class.add("Ann", :lead)
    leaving = class.withdrawing(ann)
    class.add("Bo", :follow)
    expect ann.send(leaving) fails e and e.message.contains("has just changed")
    expect class.parts([ann]) == ["lead"]
  })
}

test "a dancer can't use a change of choice to get past the line" {
  play(() => {
    class = posted()
    (ann, bo, cy) = (class.add("Ann", :lead), class.add("Bo", :follow), joined("Cy"))
    expect bo.send(class.changing(:lead)) fails e
      and e.message == "Your place is for the other part. Withdraw, and then sign up again."
    expect cy.send(class.changing(:lead)) fails e and e.message.contains("aren't signed up")
    expect class.parts([ann, bo]) == ["lead", "follow"]
  })
}

test "in thousands of small classes, nobody is told to give up a place if they could switch" {
  set_time_limit(120s)
  is_week = each(false, true)
  each_small_class((signups, limits) => {
    var class = Class { ..sample_class(), signups, course_id: if is_week { "c" } else { none } }
    class.details.limits = limits
    list = signups.map(it => Dancer { name: it.dancer_id, choice: it.choice, is_in: it.is_in() })
    parts = parts_of(signups)
    for name, part in parts {
      advice = model.way_to_other_part(list, parts, limits, name, is_week)
      expect try_out(class, name, if part == :lead { :follow } else { :lead }) fails e
        and e.message == "Your place is for the other part. {advice}"
    }
  })
}

test "of two who change part for the last place, the second keeps their place in line" {
  play(() => {
    class = posted(size: 2)
    leads = ["Ann", "Bo", "Cy", "Di"].map(name => class.add(name, :lead))
    leads[3].send(class.changing(:follow, PlacesInLine { before: 3 }))
    expect leads[1].send(class.changing(:either, PlacesInLine { before: 1 })) fails e
      and e.message.contains("just changed")
    leads[1].send(class.changing(:lead, PlacesInLine { before: 1, after: 1 }))
    leads[0].send(class.withdrawing(leads[0]))
    expect class.parts(leads[1..]) == ["lead", "waiting", "follow"]
  })
}

test "six dancers race for four places, and two of each part get them" {
  play(() => {
    class = posted(size: 4, max_imbalance: 0)
    dancers = ["Ann", "Bo", "Cy", "Di", "Ed", "Flo"].map(name => joined(name))
    requests = Choice.all.map(choice => class.signing_up(choice))
    simulate(only: [], () => {
      replies = tasks.map_index(dancers.size, i => dancers[i].post_call(requests[i % 3]))
      expect replies.all(reply => reply.status() == 200)
    })

    expect class.parts(dancers).sorted()
      == ["follow", "follow", "lead", "lead", "waiting", "waiting"]
  })
}

test "a dancer leaves the line just as a partner arrives, and the place goes to one lead" {
  play(() => {
    class = posted(max_imbalance: 0)
    dancers = [class.add("Ann", :lead), joined("Cy"), class.add("Bo", :lead)]
    requests = [class.withdrawing(dancers[0]), class.signing_up(:follow)]
    replies = simulate(only: [], () => tasks.map_index(2, i => dancers[i].post_call(requests[i])))
    if replies[0].status() == 200 {
      expect class.seen_by(dancers[0]).mine is none
      expect class.parts(dancers[1..]) == ["follow", "lead"]
    } else {
      expect replies[0].contains("has just changed")
      expect class.parts(dancers) == ["lead", "follow", "waiting"]
    }
  })
}

test "a sign-up and the place that it opens are saved once, even if the server crashes" {
  set_time_limit(120s)
  play(() => {
    class = posted(max_imbalance: 0)
    (ann, bo, cy) = (class.add("Ann", :lead), class.add("Bo", :lead), joined("Cy"))
    (retrying, signing_up) = (cy.with_header("idempotency-key", "first"), class.signing_up(:either))
    _ = simulate(() => retrying.post_call(signing_up))
    retrying.send(signing_up)
    expect class.parts([ann, bo, cy]) == ["lead", "waiting", "follow"]
  })
}

test "the line keeps its order through a restart" {
  play(() => {
    class = posted(max_imbalance: 0)
    (zoe, ann) = (class.add("Zoe", :follow), class.add("Ann", :follow))
    kill()
    start([])
    class.add("Bo", :lead)
    expect class.parts([zoe, ann]) == ["follow", "waiting"]
  })
}

test "a line that's full doesn't keep out the other part" {
  play(() => {
    class = posted(max_imbalance: 0)
    for number in 1..=50 { class.add("Lead{number}", :lead) }
    expect class.add("Ann", :lead) fails e and e.message.contains("is full")
    expect class.parts([class.add("Bo", :follow)]) == ["follow"]
  })
}
