import test_tabs { open_tab }
import server/scenarios { anonymous }
import ./account { join_by_form }
import ./main { play }

with scenarios

test "a visitor sees no classes until they've joined" with test_tabs {
  play(() => {
    expect anonymous().send(Server.timetable.upcoming()) fails e and e.kind is :signed_out
    tab = open_tab("/")
    join_by_form(tab, "ann")
    expect tab.is_visible("No classes are coming up yet.")
  })
}
