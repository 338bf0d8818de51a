import test_tabs { BrowserTab, css }
import time
import server/scenarios
import ./account { joined }
import ./fixtures { lindy_hop, march }
import ./main { play }
import ./studio { teacher }
import ./timetable

with scenarios

fn fill_in_tango(tab: BrowserTab) {
  tab.click("Post a class")
  tab.type("Title", "Tango")
  tab.type("Where", "Old Chapel")
  tab.type("Day", "2027-03-09")
  tab.type("Starts at", "18:15")
}

test "a teacher posts a class, and a dancer sees it" with test_tabs {
  play(() => {
    tab = teacher().open_tab("/")
    fill_in_tango(tab)
    tab.type("Time zone", "new york")
    tab.click("America/New_York")
    tab.click("Post class")

    ann = joined("Ann")
    expect ann.send(Server.timetable.upcoming())[0].schedule.starts
      == time.parse("2027-03-09T23:15:00Z")
    expect ann.open_tab("/").texts(css(".facts li"))
      == ["Mar 9, 2027 at 6:15 PM (America/New_York time)", "Old Chapel", "With Tess"]
  })
}

test "a mistake in a new class is explained, and what was typed stays" with test_tabs {
  play(() => {
    tab = teacher().open_tab("/")
    fill_in_tango(tab)
    tab.type("Largest imbalance", "0")
    (field, typed, message) = each(
      ("Day", "2027-02-28", "That time has already passed."),
      ("Places", "1", "Choose a size from 2 to 100."),
      ("Places", "7", "With no imbalance allowed, the number of places has to be even."),
      ("Time zone", "Narnia", "Choose a time zone from the list."),
    )
    tab.type(field, typed)
    tab.click("Post class")
    expect tab.is_visible(message) and tab.value("Title") == "Tango"
  })
}

test "a class can't start at a time that the clocks skip" {
  play(() => {
    half_past_two = time.TimeOfDay { hour: 2, minute: 30, second: 0, ms: 0 }
    details = Details { ..lindy_hop(), day: march(28), time: half_past_two, zone: "Europe/Berlin" }
    expect teacher().send(Server.teaching.post(details)) fails e and e.message.contains("skip")
  })
}

test "a dancer can't post a class" with test_tabs {
  play(() => {
    ann = joined("Ann")
    expect not ann.open_tab("/").is_visible("Post a class")
    expect ann.send(Server.teaching.post(lindy_hop())) fails e and e.kind is :forbidden
  })
}
