// News of a single class says which class it means.
import test_tabs { css }
import server/scenarios { TestClient, checkpoint, wait }
import ../share/news { News }
import ./account { joined, signed_in }
import ./dance_class { Details }
import ./fixtures { lindy_hop, march }
import ./inbox { subjects, told_on_screen, updates_of }
import ./main { play }
import ./studio { posted, posted_by, teacher }

with scenarios, test_tabs

test "each update and its email's subject give the class's date, and a move gives both" {
  play(() => {
    salsa = Details { ..lindy_hop(4, 0), title: "Salsa" }
    class = posted_by(teacher(), salsa)
    (ann, since) = (class.add("Ann", :follow), checkpoint())
    class.add("Cy", :lead)
    for day in [5, 11] {
      wait(1m)
      _ = class.tess.send(class.editing(Details { ..salsa, venue: "Town Hall", day: march(day) }))
    }

    wait(1m)
    class.tess.send(class.canceling())
    wait(1m)
    expected: List<Text> = [
      "Salsa is canceled on March 11",
      "Salsa has a new time or place on March 11 (instead of March 5)",
      "Salsa has a new time or place on March 5",
      "You're in Salsa on March 5, following",
    ]
    expect told_on_screen(ann) == expected
    expect subjects(since, "Ann") == expected.sorted()
  })
}

type Day = Int where 4 <= it <= 6

// Bo comes back for the other part, which changes Ann's. Or an admin edits the class.
type Step = rejoin | move(Day) | new_venue
type Steps = List<Step> where it.size <= 4
type Ending = canceled | ann_removed

fn in_words(news: News, day: Day, former_day: Day) -> Text {
  on_day = "on March {day}"
  match news {
    :admitted(part) => "You're in Lindy Hop {on_day}, {part.verb()}"
    :part_changed(part) => "You're now {part.verb()} in Lindy Hop {on_day}"
    :removed => "You've been taken off the list for Lindy Hop {on_day}"
    :moved if day == former_day => "Lindy Hop has a new time or place {on_day}"
    :moved => "Lindy Hop has a new time or place {on_day} (instead of March {former_day})"
    :canceled => "Lindy Hop is canceled {on_day}"
  }
}

// Other tests check which news each person gets. This one checks how it's worded.
test "whatever a dancer or a teacher hears has the class's date at the time, and keeps it" (
  steps: Steps,
  ending: Ending,
) {
  set_time_limit(120s)
  play(() => {
    (class, admin) = (posted(max_imbalance: 0), signed_in("admin"))
    (ann, bo) = (class.add("Ann", :either), joined("Bo"))
    var words_by_id = Map<Text, Text>()
    for number in 0..=steps.size + 1 {
      (was, since) = (class.seen_by(ann).details, checkpoint())
      if number == 0 {
        bo.send(class.signing_up(:lead))
      } else if number > steps.size {
        admin.send(if ending is :canceled { class.canceling() } else { class.removing_first() })
      } else {
        match steps[number - 1] {
          :rejoin => _ = class.rejoin_in_other_part(bo)
          :move(day) => _ = admin.send(class.editing(Details { ..was, day: march(day) }))
          :new_venue => _ = admin.send(class.editing(Details { ..was, venue: "Room {number}" }))
        }
      }

      wait(1m)
      day = class.seen_by(ann).details.day.day
      for (name, person) in [("Ann", ann), ("Tess", class.tess)] {
        listed = updates_of(person)
        fresh = listed.filter(it => not words_by_id.has(it.id))
        for update in fresh {
          words_by_id[update.id] = in_words(update.news, day, was.day.day)
        }

        expect told_on_screen(person) == listed.map(it => words_by_id[it.id])
        mailed = fresh.filter(it => it.news is not :part_changed(_))
        expect subjects(since, name) == mailed.map(it => words_by_id[it.id]).sorted()
      }
    }
  })
}

test "an update that an earlier release saved with no date keeps its words" {
  all: [News] = [:admitted(:lead), :part_changed(:follow), :removed, :moved, :canceled]
  expect all.map(it => it.sentence("Salsa")) == [
    "You're in Salsa, leading",
    "You're now following in Salsa",
    "You've been taken off the list for Salsa",
    "Salsa has a new time or place",
    "Salsa has been canceled",
  ]
}
