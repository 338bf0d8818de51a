// The teacher's grid of a course's dancers by its weeks.
import calls
import locale
import extra/data_table { DataTable }
import widgets/dialog
import ../../share/standing { Standing }
import ../../src/course_register { Row, Week }
import ./layout { Shell }
import ./wording

view CourseRegisterScreen(id: Text) at "/courses/{id}/register" in Shell {
  live shown = await Server.course_register.show(id)
  live columns = [data_table.column("name", "Dancer", cell_class: "dancer", also_shows: ["email"])]
    + @shown.weeks.map(
      week => data_table.column(week.id, heading(week), cell_class: "week", has_data: false)
    )
    + [data_table.actions_column("Remove", width: 100)]
  live table = data_table.table(@shown.rows, row => row.dancer_id, @columns)

  <title>"Course register"</title>
  <header>
    <hgroup><h1>"Course register"</h1><p>{@shown.title}</p></hgroup>
    <a class="button" href="/courses/{id}">"Back to the course"</a>
  </header>
  <Totals weeks={@shown.weeks}/>
  <div class="grid stack">
    <DataTable table={@table} label="Dancers" empty="Nobody has signed up yet.">
      view cell(row, field) {
        match field {
          "name" => <Dancer row={row}/>
          "actions" => <RemoveButton id={id} row={row} weeks={@shown.weeks}/>
          else => if @shown.weeks.find_where(it => it.id == field) is some(at) {
            <Place place={row.places[at]} is_canceled={@shown.weeks[at].status is :canceled}/>
          }
        }
      }
    </DataTable>
  </div>
}

fn heading(week: Week) -> Text { "{locale.date(week.day, :short_month)} {week.day.day}" }

view Totals(weeks: [Week]) {
  <ol class="totals" aria-label="Each week's totals">
    for week in weeks {
      <li>
        <a href="/classes/{week.id}/register">{heading(week)}</a>
        <span>{wording.counted(week.numbers.leads.dancers, "lead")}</span>
        <span>{wording.counted(week.numbers.follows.dancers, "follow")}</span>
        <span>"{week.numbers.waiting} waiting"</span>
        if week.status is :canceled { <span class="danger">"Canceled"</span> }
        if week.status is :started { <span class="muted">"Closed"</span> }
      </li>
    }
  </ol>
}

view Dancer(row: Row) {
  <div class="who">
    <div class="row"><b>{row.name}</b><small class="muted">{row.choice.label()}</small></div>
    <small class="muted">{row.email}</small>
  </div>
}

view Place(place: Standing?, is_canceled: Bool) {
  if place is some(standing) {
    <span class="mark {standing.part?.name else "waits"}" class.canceled={is_canceled}>
      {standing.part?.name else "waits"}
    </span>
  } else {
    <span class="mark muted" aria-label="Not listed" role="img">"–"</span>
  }
}

view RemoveButton(id: Text, row: Row, weeks: [Week]) {
  live is_in = is_in_by_week(row, weeks)
  live decision = calls.deciding_on(@is_in)

  if @is_in.is_empty() { return }
  <button
    class="ghost small"
    aria-label="Remove {row.name}"
    on.click={
      if await dialog.confirm(
        "Take {row.name} off every open week of this course?",
        accept: "Yes, remove",
        is_destructive: true,
      ) {
        await Server.course_register.remove(id, row.dancer_id, @decision.seen)
      }
    }
  >
    "Remove"
  </button>
}

// Whether the dancer is in, by the id of each open week that lists them.
fn is_in_by_week(row: Row, weeks: [Week]) -> List<(Text, Bool)> {
  var is_in = List<(Text, Bool)>()
  for at, week in weeks {
    if week.status is :open and row.places[at] is some(place) {
      is_in.push((week.id, place.part is not none))
    }
  }

  is_in
}
