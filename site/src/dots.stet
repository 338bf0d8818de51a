// Dancers drawn as dots, in one color for leads and another for follows.
import ../../share/parts { Choice }
import ../../src/class_summary { Numbers, Side }

pub view Dot(choice: Choice) { <span class="dot {choice.name}" aria-hidden="true"></span> }

// A row of leads above a row of follows. Free places are hollow, and go to the shorter row first.
pub view ClassDots(numbers: Numbers, size: Int) {
  live lead_places = size.ceil_div(2).clamp(numbers.leads.dancers, size - numbers.follows.dancers)
  live columns = max(@lead_places, size - @lead_places)

  <div class="dots" class.crowded={@columns > 16} aria-hidden="true">
    <DotRow choice={:lead} side={numbers.leads} places={@lead_places} columns={@columns}/>
    <DotRow
      choice={:follow}
      side={numbers.follows}
      places={size - @lead_places}
      columns={@columns}
    />
  </div>
}

view DotRow(choice: Choice, side: Side, places: Int, columns: Int) {
  <div class="{choice.name}s" style.grid-template-columns="repeat({columns}, minmax(0, 0.8rem))">
    for i in 0..side.dancers - side.flexible key i { <Dot choice={choice}/> }
    for i in 0..side.flexible key i { <Dot choice={:either}/> }
    for i in side.dancers..places key i { <span class="dot free"></span> }
  </div>
}

pub view Legend() {
  <div class="row legend muted" aria-hidden="true">
    for choice in Choice.all { <span><Dot choice={choice}/>{choice.label()}</span> }
    <span><span class="dot free"></span>"Free place"</span>
  </div>
}
