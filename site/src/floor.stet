// Who is in a class, drawn as two lines that face each other, and who is waiting.
import ../../share/parts { Choice, Part }
import ../../src/class_page { Entry }
import ../../src/class_summary { Summary }
import ./dots { Dot }
import ./wording

pub view Floor(entries: [Entry], summary: Summary) {
  live leading = entries.filter(it => it.standing.part == some(:lead))
  live following = entries.filter(it => it.standing.part == some(:follow))
  live rows = max(@leading.size, @following.size)

  <section class="card stack" id="floor">
    <header class="row">
      <h2>"On the floor"</h2>
      <span class="muted end">
        "{@leading.size + @following.size} of {summary.details.limits.size} places taken"
      </span>
    </header>
    if @rows == 0 {
      <p class="empty">"Nobody is in yet."</p>
    } else {
      <div class="sides">
        <Side part={:lead} dancers={@leading} rows={@rows}/>
        <Side part={:follow} dancers={@following} rows={@rows}/>
      </div>
    }
    <BalanceNote extra_leads={@leading.size - @following.size} summary={summary}/>
    if summary.status is :open and entries.any(it => it.name is none) {
      <small class="muted">
        "You'll see names once "
        if summary.course is none { "you've signed up." } else { "you're on this week's list." }
      </small>
    }
  </section>
}

view BalanceNote(extra_leads: Int, summary: Summary) {
  live limit = summary.details.limits.max_imbalance
  live excess = extra_leads.abs() - @limit
  live scarce: Part = if extra_leads > 0 { :follow } else { :lead }
  live plentiful: Choice = if extra_leads > 0 { :lead } else { :follow }

  if @excess > 0 {
    <p class="alert warning">
      "This class is {wording.counted(@excess, @scarce.name)} short of the balance that its teacher asked for. Everyone keeps their place"
      // One more can still get in if a flexible dancer would change part to make room.
      if summary.status is :open and not summary.room_for.has(@plentiful) {
        ", but new {@plentiful.name}s wait"
      }
      "."
    </p>
  } else if @limit == 0 {
    <small class="muted">"Dancers get in two at a time, so that everyone has a partner."</small>
  } else {
    <small class="muted">"One part can be up to {@limit} ahead of the other."</small>
  }
}

view Side(part: Part, dancers: [Entry], rows: Int) {
  <div class="line {part.name}s">
    <h3>{wording.counted(dancers.size, part.name)}</h3>
    <ul>
      for i, entry in dancers key i {
        <li class="dancer" class.me={entry.is_me}>
          <Dot choice={entry.standing.choice}/>
          <span class="name">{wording.name_of(entry)}</span>
          if entry.standing.choice is :either and (entry.name is not none) {
            <small class="muted">"flexible"</small>
          }
        </li>
      }
      for i in dancers.size..rows key i { <li class="gap">"No {part.name}"</li> }
    </ul>
  </div>
}

pub view WaitingList(entries: [Entry], is_open: Bool) {
  live waiting = entries.filter(it => it.standing.part is none)

  <section class="card stack" id="waiting">
    <h2>"Waiting list"</h2>
    if @waiting.is_empty() {
      <p class="empty">"Nobody is waiting."</p>
    } else {
      <ol class="queue">
        for i, entry in @waiting key i {
          <li class.me={entry.is_me}>
            <Dot choice={entry.standing.choice}/>
            <span class="name">{wording.name_of(entry)}</span>
            <span class="badge">{wording.in_line(entry.place_in_line, entry.standing.choice)}</span>
            if is_open and entry.outlook is some(outlook) {
              <small class="muted">"Needs {wording.awaited(outlook)}"</small>
            }
          </li>
        }
      </ol>
    }
  </section>
}
