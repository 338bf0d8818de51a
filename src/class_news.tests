// News of a single class says which class it means.
import test_tabs { css }
import server/scenarios { TestClient, checkpoint, wait }
import ./dance_class { Details }
import ./fixtures { lindy_hop, march }
import ./main { play }
import ./studio { posted_by, teacher }
import ./update_mail { subjects }

with scenarios, test_tabs

fn on_screen(person: TestClient) -> List<Text> {
  tab = person.open_tab("/updates")
  shown = tab.texts(css(".updates a"))
  tab.close()
  shown
}

test "each update and its email's subject give the class's date, and a move gives both" {
  play(() => {
    salsa = Details { ..lindy_hop(4, 0), title: "Salsa" }
    class = posted_by(teacher(), salsa)
    (ann, since) = (class.add("Ann", :follow), checkpoint())
    class.add("Cy", :lead)
    for day in [5, 11] {
      wait(1m)
      _ = class.tess.send(class.editing(Details { ..salsa, venue: "Town Hall", day: march(day) }))
    }

    wait(1m)
    class.tess.send(class.canceling())
    wait(1m)
    expected: List<Text> = [
      "Salsa is canceled on March 11",
      "Salsa has a new time or place on March 11 (instead of March 5)",
      "Salsa has a new time or place on March 5",
      "You're in Salsa on March 5, following",
    ]
    expect on_screen(ann) == expected
    expect subjects(since, "Ann") == expected.sorted()
  })
}
