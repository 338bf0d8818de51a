import test_tabs { BrowserTab, css }
import time
import server/scenarios { wait }
import ./account { joined, signed_in }
import ./fixtures { lindy_hop, march }
import ./main { play }
import ./people { invited }
import ./register
import ./studio { Posted, lists, posted, teacher }
import ./timetable
import ./class_page

with scenarios

fn fill_in_tango(tab: BrowserTab) {
  tab.click("Post a class")
  tab.type("Title", "Tango")
  tab.type("Where", "Old Chapel")
  tab.type("Day", "2027-03-09")
  tab.type("Starts at", "18:15")
}

test "a teacher posts a class, and a dancer sees it" with test_tabs {
  play(() => {
    tab = teacher().open_tab("/")
    fill_in_tango(tab)
    tab.type("Time zone", "new york")
    tab.click("America/New_York")
    tab.click("Post class")

    ann = joined("Ann")
    expect ann.send(Server.timetable.upcoming())[0].schedule.starts
      == time.parse("2027-03-09T23:15:00Z")
    expect ann.open_tab("/").texts(css(".facts li"))
      == ["Mar 9, 2027 at 6:15 PM (America/New_York time)", "Old Chapel", "With Tess"]
  })
}

test "a mistake in a new class is explained, and what was typed stays" with test_tabs {
  play(() => {
    tab = teacher().open_tab("/")
    fill_in_tango(tab)
    tab.type("Largest imbalance", "0")
    (field, typed, message) = each(
      ("Day", "2027-02-28", "That time has already passed."),
      ("Places", "1", "Choose a size from 2 to 100."),
      ("Places", "7", "With no imbalance allowed, the number of places has to be even."),
      ("Time zone", "Narnia", "Choose a time zone from the list."),
    )
    tab.type(field, typed)
    tab.click("Post class")
    expect tab.is_visible(message) and tab.value("Title") == "Tango"
  })
}

test "a class can't start at a time that the clocks skip" {
  play(() => {
    half_past_two = time.TimeOfDay { hour: 2, minute: 30, second: 0, ms: 0 }
    details = Details { ..lindy_hop(), day: march(28), time: half_past_two, zone: "Europe/Berlin" }
    expect teacher().send(Server.teaching.post(details)) fails e and e.message.contains("skip")
  })
}

test "a search for a time zone that's as long as a request can be is still answered" {
  play(() => {
    expect teacher().send(Server.teaching.find_zones("é".repeat(990_000))).is_empty()
  })
}

test "a dancer can't post a class" with test_tabs {
  play(() => {
    ann = joined("Ann")
    expect not ann.open_tab("/").is_visible("Post a class")
    expect ann.open_tab("/new-class").is_visible("You don't have permission to do that.")
    expect ann.send(Server.teaching.post(lindy_hop())) fails e and e.kind is :forbidden
  })
}

test "more places let those who wait in, in order" with test_tabs {
  play(() => {
    class = posted(size: 2)
    for name in ["Ann", "Bo", "Cy"] { class.add(name, :lead) }
    for name in ["Di", "Ed", "Flo"] { class.add(name, :follow) }
    tab = class.tess.open_tab(class.path())
    tab.click("Edit")
    tab.type("Places", "5")
    tab.click("Save")
    expect lists(tab) == ["Ann, Bo, Cy", "Di, Ed", "Flo"]
  })
}

test "tighter limits cost nobody their place" {
  play(() => {
    class = posted(max_imbalance: 3)
    leads = ["Ann", "Bo", "Cy"].map(name => class.add(name, :lead))
    expect class.tess.send(class.editing(lindy_hop(size: 2))) fails e
      and e.message == "3 dancers are already in, so it needs at least 3 places."
    _ = class.tess.send(class.editing(lindy_hop(size: 3, max_imbalance: 1)))
    expect class.parts(leads) == ["lead", "lead", "lead"]
  })
}

test "a screen from before a class was moved can't sign up for it, edit it or cancel it" {
  play(() => {
    class = posted()
    (signing_up, editing, canceling) =
      (class.signing_up(:lead), class.editing(lindy_hop(size: 8)), class.canceling())
    _ = signed_in("admin").send(class.editing(Details { ..lindy_hop(), day: march(6) }))
    expect joined("Ann").send(signing_up) fails e and e.message.contains("just been moved")
    expect class.tess.send(editing) fails e and e.code == "changed_elsewhere"
    expect class.tess.send(canceling) fails e and e.code == "changed_elsewhere"
  })
}

test "a canceled class says so, and takes no more sign-ups" with test_tabs {
  play(() => {
    class = posted()
    tab = class.tess.open_tab(class.path())
    tab.click("Cancel class")
    tab.click("Yes, cancel it")
    expect tab.is_visible("This class has been canceled.") and not tab.is_visible("Edit")
    ann = joined("Ann")
    expect ann.open_tab("/").is_visible("Canceled")
    expect ann.send(class.signing_up(:lead)) fails e
      and e.message == "This class has been canceled."
  })
}

test "neither a dancer nor another teacher can edit or cancel a class" with test_tabs {
  play(() => {
    class = posted()
    for other in [class.add("Ann", :lead), teacher("Uma")] {
      expect not other.open_tab(class.path()).is_visible("Edit")
      expect other.open_tab("{class.path()}/edit")
        .is_visible("That's only for this class's teacher.")
      expect other.send(class.editing(lindy_hop(size: 8))) fails e and e.kind is :forbidden
      expect other.send(class.canceling()) fails e and e.kind is :forbidden
    }
  })
}

test "a teacher who is demoted can no longer manage her class, or see who is in it" {
  play(() => {
    (tess, tess_id) = invited("Tess", :teacher)
    class = Posted { tess, id: tess.send(Server.teaching.post(lindy_hop())) }
    signed_in("admin").send(Server.people.set_role(tess_id, :dancer))
    expect tess.send(class.canceling()) fails e and e.kind is :forbidden
    class.add("Ann", :lead)
    expect tess.send(Server.register.show(class.id)) fails e and e.kind is :forbidden
    expect tess.send(Server.class_page.show(class.id)).entries[0].name is none
  })
}

test "a class that's over can't be changed, but can be repeated with an empty list" with test_tabs {
  play(() => {
    class = posted()
    class.add("Ann", :lead)
    (editing, canceling) =
      (class.editing(Details { ..lindy_hop(), day: march(20) }), class.canceling())
    wait(120h)
    expect class.tess.send(editing) fails e and e.message.contains("already started")
    expect class.tess.send(canceling) fails e and e.message.contains("already started")

    tab = class.tess.open_tab(class.path())
    tab.click("Repeat")
    tab.click("Post class")
    expect tab.is_visible("Mar 12, 2027 at 7:30 PM") and tab.is_visible("0 of 6 places taken")
  })
}
