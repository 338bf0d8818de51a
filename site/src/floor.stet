// Who is in a class, drawn as two lines that face each other, and who is waiting.
import ../../share/parts { Part }
import ../../src/class_page { Entry }
import ./dots { Dot }
import ./wording

pub view Floor(entries: [Entry], size: Int) {
  live leading = entries.filter(it => it.standing.part == some(:lead))
  live following = entries.filter(it => it.standing.part == some(:follow))
  live rows = max(@leading.size, @following.size)

  <section class="card stack" id="floor">
    <header class="row">
      <h2>"On the floor"</h2>
      <span class="muted end">"{@leading.size + @following.size} of {size} places taken"</span>
    </header>
    if @rows == 0 {
      <p class="empty">"Nobody is in yet."</p>
    } else {
      <div class="sides">
        <Side part={:lead} dancers={@leading} rows={@rows}/>
        <Side part={:follow} dancers={@following} rows={@rows}/>
      </div>
    }
  </section>
}

view Side(part: Part, dancers: [Entry], rows: Int) {
  <div class="line {part.name}s">
    <h3>{wording.counted(dancers.size, part.name)}</h3>
    <ul>
      for i, entry in dancers key i {
        <li class="dancer" class.me={entry.is_me}>
          <Dot choice={entry.standing.choice}/>
          <span class="name">{wording.name_of(entry)}</span>
          if entry.standing.choice is :either and (entry.name is not none) {
            <small>"flexible"</small>
          }
        </li>
      }
      for i in dancers.size..rows key i { <li class="gap">"No {part.name}"</li> }
    </ul>
  </div>
}

pub view WaitingList(entries: [Entry], is_open: Bool) {
  live waiting = entries.filter(it => it.standing.part is none)

  <section class="card stack" id="waiting">
    <h2>"Waiting list"</h2>
    if @waiting.is_empty() {
      <p class="empty">"Nobody is waiting."</p>
    } else {
      <ol class="list">
        for i, entry in @waiting key i {
          <li class.me={entry.is_me}>
            <Dot choice={entry.standing.choice}/>
            <div>
              <span class="name">{wording.name_of(entry)}</span>
              if is_open and entry.outlook is some(outlook) {
                <small>"Needs {wording.awaited(outlook)}"</small>
              }
            </div>
            <span class="badge">{wording.in_line(entry.place_in_line, entry.standing.choice)}</span>
          </li>
        }
      </ol>
    }
  </section>
}
