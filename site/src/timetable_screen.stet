// The first screen, which lists the classes.
import ./layout { Shell }
import ../../src/timetable

view TimetableScreen() at "/" in Shell {
  live upcoming = await Server.timetable.upcoming()

  <title>"Classes"</title>
  <h1>"Classes"</h1>
  if @upcoming.is_empty() { <p class="empty">"No classes are coming up yet."</p> }
  <ul class="list">
    for summary in @upcoming { <li>{summary.details.title}</li> }
  </ul>
}
