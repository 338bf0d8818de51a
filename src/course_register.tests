import test_tabs { css }
import server/scenarios { checkpoint, wait }
import ./account { signed_in }
import ./course_studio { course_by, posted_course }
import ./dance_class { Details }
import ./fixtures { lindy_hop }
import ./inbox { first_paragraphs, told }
import ./main { play }
import ./people { id_of }
import ./studio { posted_by, teacher }

with scenarios

test "the register is a grid of dancers by weeks, with each week's totals" with test_tabs {
  play(() => {
    course = posted_course()
    tab = course.tess.open_tab(course.path())
    tab.click("Course register")
    expect tab.is_visible("Nobody has signed up yet.")
    (ann, _, _) = (course.add("Ann", :follow), course.add("Cy", :either), course.add("Bo", :follow))
    course.miss(ann, 2)
    course.tess.send(course.week(1).canceling())
    tab.reload()
    expect tab.texts(css("thead th"))[1..4] == ["Mar 5", "Mar 12", "Mar 19"]
    expect tab.texts(css(".who b")) == ["Ann", "Cy", "Bo"]
    expect tab.texts(css("tbody tr:nth-child(2) .who small")) == ["Either", "cy@example.com"]
    expect tab.texts(css(".mark")).join(" ") == "follow – follow lead lead lead waits follow waits"
    expect tab.texts(css(".totals li > *")).join(", ")
      == [
        "Mar 5, 1 lead, 1 follow, 1 waiting, Canceled",
        "Mar 12, 1 lead, 1 follow, 0 waiting",
        "Mar 19, 1 lead, 1 follow, 1 waiting",
      ].join(", ")

    tab.click("Remove Ann")
    tab.click("Yes, remove")
    expect tab.texts(css(".mark")).join(" ") == "follow – – lead lead lead waits follow follow"
    expect not tab.is_visible("Remove Ann")
    tab.click("Mar 12")
    expect tab.texts(css("#totals")) == ["1 lead, 1 follow"] and not tab.is_visible("Remove Bo")
  })
}

type Exit = leaves | is_removed | is_disabled

test "the lists come out the same whether a dancer leaves, is removed or is disabled" {
  exit = each(Exit.leaves, :is_removed, :is_disabled)
  play(() => {
    course = posted_course()
    var ann = course.add("Ann", :follow)
    (_, bo) = (course.add("Cy", :lead), course.add("Bo", :follow))
    wait(120h)
    (eve, admin, heard) = (course.add("Eve", :follow), signed_in("admin"), told(ann))
    since = checkpoint()
    match exit {
      :leaves => ann.send(course.leaving(ann))
      :is_removed => course.tess.send(course.removing("Ann"))
      :is_disabled => {
        for is_disabled in [true, false] {
          admin.send(Server.people.set_disabled(id_of(admin, "Ann"), is_disabled))
        }

        ann = signed_in("Ann")
      }
    }

    wait(1m)
    expect [ann, bo, eve].map(it => course.places(it)) == ["follow - -", "1 follow follow", "- 1 1"]
    youre_in = "You're in Lindy Hop on March 12 and March 19, following"
    expect told(bo) == [youre_in] and first_paragraphs(since, "Bo") == ["{youre_in}."]
    taken_off = "You've been taken off the list for Lindy Hop on March 12 and March 19"
    expect told(ann) == if exit is :leaves { heard } else { [taken_off] + heard }
    expect first_paragraphs(since, "Ann").join("")
      == if exit is :is_removed { "{taken_off}." } else { "" }
  })
}

test "disabling a dancer gives one update for each course, and one for each single class" {
  play(() => {
    (first, admin) = (posted_course(size: 2), signed_in("admin"))
    single = posted_by(first.tess, Details { ..lindy_hop(2, 0), title: "Tango" })
    second = course_by(first.tess, Details { ..lindy_hop(2, 0), title: "Jive" }, week_count: 2)
    (ann, cy, bo) = (first.add("Ann", :follow), first.add("Cy", :lead), first.add("Bo", :follow))
    for (dancer, choice) in [(ann, Choice.follow), (cy, Choice.lead), (copy bo, Choice.follow)] {
      for call in [single.signing_up(choice), second.signing_up(choice)] { dancer.send(call) }
    }

    admin.send(Server.people.set_disabled(id_of(admin, "Ann"), true))
    expect told(bo) == [
      "You're in Jive on March 5 and March 12, following",
      "You're in Tango on March 5, following",
      "You're in Lindy Hop on March 5, March 12 and March 19, following",
    ]
  })
}

test "a removal is refused if it's for one week, someone else's course or a place that has changed" {
  play(() => {
    course = posted_course()
    (ann, cy, bo) = (course.add("Ann", :follow), course.add("Cy", :lead), course.add("Bo", :follow))
    removing = course.removing("Bo")
    expect course.tess.send(course.week(2).removing_first()) fails e
      and e.message.contains("whole course")
    for other in [cy, teacher("Uma")] {
      expect other.send(Server.course_register.show(course.id)) fails e and e.kind is :forbidden
      expect other.send(removing) fails e and e.kind is :forbidden
    }

    course.miss(ann, 2)
    expect course.tess.send(removing) fails e
      and e.message == "March 12: Their place has just changed. Take a look first."
    expect course.places(bo) == "1 follow 1"
    bo.send(course.leaving(bo))
    expect course.tess.send(removing) fails e and e.message.contains("no longer signed up")
  })
}
