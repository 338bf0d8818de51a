// All that one class's screen shows.
import server/backend { Now, User }
import ./access
import ./roster
import ./signup { Standing }
import ./state { State }
import ./timetable { Summary }

// A dancer on the list. `name` is none if the user may not see it.
pub data Entry { name: Text?, is_me: Bool, standing: Standing, place_in_line: Int }

// The entries are in the order that they signed up.
pub data ClassPage { summary: Summary, entries: List<Entry> }

export query show(user: User, now: Now, db: State, id: Text) -> ClassPage {
  class = access.class_to_see(db, user, id)
  names = access.names_on_list(db, user, class)
  var entries = List<Entry>()
  for at, entry in class.signups {
    entries.push(Entry {
      name: names.map(all => all[at]),
      is_me: entry.dancer_id == user.id,
      standing: entry.standing(),
      place_in_line: roster.place_in_line(class.signups, at),
    })
  }

  ClassPage { summary: timetable.summarize(db, user, now, id, class), entries }
}
