// The teacher's table of everyone who has signed up for a class.
import calls
import extra/data_table { DataTable }
import widgets/dialog
import ../../src/register { Row }
import ./class_facts { ClassTime }
import ./layout { Shell }
import ./wording

view RegisterScreen(id: Text) at "/classes/{id}/register" in Shell {
  live shown = await Server.register.show(id)
  live columns = [
    data_table.column("name", "Name"),
    data_table.column("email", "Email"),
    data_table.column("standing.choice", "Signed up as"),
    data_table.column("standing.part", "Place"),
    data_table.column("number", "Order"),
    data_table.actions_column("Remove", width: 110),
  ]
  live table = data_table.table(@shown.rows, row => row.dancer_id, @columns, default_sort: "number")

  <title>"Class register"</title>
  <header>
    <hgroup>
      <h1>"Class register"</h1>
      <p>{@shown.details.title}</p>
      <p><ClassTime details={@shown.details} starts={@shown.starts}/></p>
    </hgroup>
    if @shown.course_id is some(course_id) {
      <a class="button" href="/courses/{course_id}/register">"Course register"</a>
    }
    <a class="button" href="/classes/{id}">"Back to the class"</a>
  </header>
  <p id="totals"><strong>{wording.tally(@shown.numbers)}</strong></p>
  <DataTable table={@table} label="Dancers" empty="Nobody has signed up yet.">
    view cell(row, field) {
      match field {
        "standing.choice" => "{row.standing.choice.label()}"
        "standing.part" => <PlaceBadge row={row}/>
        "actions" => if @shown.is_open and @shown.course_id is none {
          <RemoveButton id={id} row={row}/>
        }
        else => "{@table.cell_text(row, field)}"
      }
    }
  </DataTable>
}

view PlaceBadge(row: Row) {
  if row.standing.part is some(part) {
    <span class="badge success">"In, {part.verb()}"</span>
  } else {
    <span class="badge warning">"Waiting"</span>
  }
}

view RemoveButton(id: Text, row: Row) {
  live decision = calls.deciding_on(row.standing.part is not none)

  <button
    class="ghost small"
    aria-label="Remove {row.name}"
    on.click={
      if await dialog.confirm(
        "Take {row.name} off this class?",
        accept: "Yes, remove",
        is_destructive: true,
      ) {
        await Server.register.remove(id, row.dancer_id, @decision.seen)
      }
    }
  >
    "Remove"
  </button>
}
