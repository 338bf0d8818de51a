// The first screen, which lists the classes.
import icons { Icon }
import widgets/tabs
import ../../share/standing { is_on_course }
import ../../src/account
import ../../src/class_summary { Summary }
import ../../src/timetable
import ./class_facts { ClassFacts, DayTile }
import ./dots { ClassDots, Legend }
import ./layout { Shell }
import ./wording

table Listing | label: Str          | when_empty: Str {
  upcoming    | "Coming up"         | "No classes are coming up yet."
  yours       | "Yours"             | "The classes that you sign up for or teach will be listed here."
  past        | "Your past classes" | "You haven't had a class yet."
}

view TimetableScreen(edit show: Listing = :upcoming) at "/" in Shell {
  live me = await Server.account.me()
  live upcoming = await Server.timetable.upcoming()
  live past = await Server.timetable.past()
  live listed = match @show {
    :upcoming => @upcoming
    :yours => @upcoming.filter(is_yours)
    :past => @past
  }

  <title>"Classes"</title>
  <header>
    <h1>"Classes"</h1>
    if @me.may_teach {
      <a class="button" href="/new-course"><Icon name={icons.calendar_range}/>"Post a course"</a>
      <a class="button primary" href="/new-class"><Icon name={icons.plus}/>"Post a class"</a>
    }
  </header>
  <tabs.Tabs
    id="listing"
    aria-label="Which classes"
    items={Listing.all}
    selected={@show}
    on.select={@show = value}
  >
    view label(listing) { {listing.label} }
  </tabs.Tabs>
  <tabs.Panel id="listing" class="stack">
    for summary in @listed { <ClassCard summary={summary}/> }
    if @listed.is_empty() { <p class="empty">{@show.when_empty}</p> } else { <Legend/> }
  </tabs.Panel>
}

fn is_yours(summary: Summary) -> Bool {
  summary.is_teaching or (summary.course?.is_mine else (summary.mine is not none))
}

view ClassCard(summary: Summary) {
  live link: Href = match summary.course {
    some(course) => "/courses/{course.id}"
    none => "/classes/{summary.id}"
  }

  <article class="card class-card">
    <DayTile day={summary.details.day}/>
    <div class="words">
      <div class="row">
        <h2><a href={@link}>{summary.details.title}</a></h2>
        <Badge summary={summary}/>
      </div>
      <ClassFacts summary={summary}>
        if summary.course is some(course) {
          <li><Icon name={icons.calendar_range}/>{wording.weeks_left(course)}</li>
        }
      </ClassFacts>
    </div>
    <div class="balance">
      <ClassDots numbers={summary.numbers} size={summary.details.limits.size}/>
      <p class="muted">{wording.tally(summary.numbers)}</p>
    </div>
  </article>
}

// Says the one thing about a class that matters most to this user.
view Badge(summary: Summary) {
  live free = wording.free_places(summary)

  if summary.status is :canceled {
    <span class="badge danger">"Canceled"</span>
  } else if summary.status is :started {
    <span class="badge">"Closed"</span>
  } else if summary.course is some(course) and is_on_course(course.open_weeks) {
    is_waiting = course.open_weeks.any(it => it is some(own) and own.part is none)
    <span class="badge {if is_waiting { "warning" } else { "success" }}">
      {wording.standing_in(course)}
    </span>
  } else if summary.mine?.part is some(part) {
    <span class="badge success">"You're in, {part.verb()}"</span>
  } else if summary.mine is not none {
    <span class="badge warning">"You're waiting"</span>
  } else if @free == 0 {
    <span class="badge">"Full"</span>
  } else {
    match summary.room_for {
      [:lead, :either] => <span class="badge primary">"Leads wanted"</span>
      [:follow, :either] => <span class="badge primary">"Follows wanted"</span>
      else => <span class="badge">"{wording.counted(@free, "place")} left"</span>
    }
  }
}
