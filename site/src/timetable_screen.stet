// The first screen, which lists the classes.
import icons { Icon }
import ../../src/account
import ../../src/timetable { Summary }
import ./class_facts { ClassFacts, DayTile }
import ./layout { Shell }

view TimetableScreen() at "/" in Shell {
  live me = await Server.account.me()
  live upcoming = await Server.timetable.upcoming()

  <title>"Classes"</title>
  <header>
    <h1>"Classes"</h1>
    if @me.may_teach {
      <a class="button primary" href="/new-class"><Icon name={icons.plus}/>"Post a class"</a>
    }
  </header>
  if @upcoming.is_empty() { <p class="empty">"No classes are coming up yet."</p> }
  <div class="stack">
    for summary in @upcoming { <ClassCard summary={summary}/> }
  </div>
}

view ClassCard(summary: Summary) {
  <article class="card class-card">
    <DayTile day={summary.details.day}/>
    <div class="words">
      <h2><a href="/classes/{summary.id}">{summary.details.title}</a></h2>
      <ClassFacts summary={summary}/>
    </div>
  </article>
}
