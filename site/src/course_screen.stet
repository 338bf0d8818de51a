// One course: what it is, where the dancer stands, and how each week is filling.
import calls
import icons { Icon }
import widgets/dialog
import ../../share/standing { is_on_course }
import ../../src/class_summary { Summary }
import ../../src/course_page { CoursePage, Week }
import ../../src/course_teaching
import ./attendance { Attendance }
import ./class_facts { ClassTime, DayTile }
import ./class_screen { CopyLinkButton }
import ./course_place { CoursePlace }
import ./dots { ClassDots, Legend }
import ./layout { Shell }
import ./wording

view CourseScreen(id: Text) at "/courses/{id}" in Shell {
  live page = await Server.course_page.show(id)
  live first = @page.weeks[0].summary
  live next = @page.weeks.first_where(it => it.summary.status is :open)?.summary

  <title>{@page.usual.title}</title>
  <header>
    <DayTile day={@next?.details.day else @first.details.day}/>
    <div class="words">
      <h1>{@page.usual.title}</h1>
      <CourseFacts page={@page}/>
    </div>
    <CopyLinkButton/>
  </header>
  if @page.may_manage { <TeacherTools page={@page}/> }
  if not @page.usual.about.is_blank() { <p class="about">{@page.usual.about}</p> }
  if @next is none {
    <p class="alert">"This course has no open weeks left."</p>
  } else if not @first.is_teaching {
    <CoursePlace page={@page}/>
  }
  <section class="card stack" id="weeks">
    <h2>"Week by week"</h2>
    <ol class="weeks">
      for at, week in @page.weeks key week.summary.id {
        <WeekRow number={at + 1} week={week} usual_venue={@page.usual.venue}/>
      }
    </ol>
    <Legend/>
  </section>
}

view CourseFacts(page: CoursePage) {
  live first = page.weeks[0].summary

  <ul class="facts">
    if @first.course is some(course) {
      <li><Icon name={icons.calendar_range}/>{wording.weeks_left(course)}</li>
    }
    <li><Icon name={icons.map_pin}/>{page.usual.venue}</li>
    <li><Icon name={icons.graduation_cap}/>"With {@first.teacher}"</li>
  </ul>
}

view TeacherTools(page: CoursePage) {
  live open = page.weeks.filter(it => it.summary.status is :open)
  live decision = calls.deciding_on(@open.map(it => (copy it.summary.id, copy it.summary.details)))

  <div class="row">
    <a class="button" href="/courses/{page.id}/register">
      <Icon name={icons.clipboard_list}/>"Course register"
    </a>
    if not @open.is_empty() {
      <a class="button" href="/courses/{page.id}/edit"><Icon name={icons.pencil}/>"Edit"</a>
    }
    <a class="button" href="/new-course?repeat={page.id}"><Icon name={icons.repeat}/>"Repeat"</a>
    if not @open.is_empty() {
      <button
        class="ghost"
        on.click={
          if await confirm_canceling() {
            await Server.course_teaching.cancel(page.id, @decision.seen)
          }
        }
      >
        "Cancel course"
      </button>
    }
  </div>
}

fn confirm_canceling() -> Bool {
  await dialog.confirm(
    "Cancel every open week?",
    detail: "Everyone on their lists will be emailed. This can't be undone. To cancel just one week, go to its own page.",
    accept: "Yes, cancel them",
    decline: "Keep them",
    is_destructive: true,
  )
}

view WeekRow(number: Int, week: Week, usual_venue: Str) {
  live summary = week.summary
  live size = @summary.details.limits.size

  <li class="week" class.closed={@summary.status is not :open}>
    <div class="when">
      <a href="/classes/{@summary.id}">
        "Week {number}: "
        <ClassTime details={@summary.details} starts={@summary.schedule.starts}/>
      </a>
      if @summary.details.venue != usual_venue { <small>"At {@summary.details.venue}"</small> }
      <div class="row place"><PlaceBadges week={week}/></div>
    </div>
    <div class="balance">
      <ClassDots numbers={@summary.numbers} size={@size}/>
      <small class="muted">{wording.tally(@summary.numbers)}</small>
      <small class="muted">
        "{@size - wording.free_places(@summary)} of {@size} places, "
        <Balance summary={@summary}/>
      </small>
    </div>
    if @summary.course is some(course) and is_on_course(course.open_weeks) {
      <div class="attendance"><Attendance week={@summary} comeback={week.comeback}/></div>
    }
  </li>
}

view PlaceBadges(week: Week) {
  live summary = week.summary

  if @summary.status is :canceled { <span class="badge danger">"Canceled"</span> }
  if @summary.status is :started { <span class="badge">"Closed"</span> }
  if @summary.status is :canceled { return }
  if @summary.mine?.part is some(part) {
    <span class="badge success">"In, {part.verb()}"</span>
  } else if @summary.mine is some(standing) {
    <span class="badge warning">{wording.in_line(week.place_in_line, standing.choice)}</span>
  } else if week.comeback is not none {
    <span class="badge">"Not coming"</span>
  }
}

view Balance(summary: Summary) {
  live extra_leads = summary.numbers.leads.dancers - summary.numbers.follows.dancers
  live extra = wording.counted(
    @extra_leads.abs(),
    if @extra_leads > 0 { "extra lead" } else { "extra follow" },
  )

  if @extra_leads == 0 {
    "even"
  } else if @extra_leads.abs() > summary.details.limits.max_imbalance {
    <span class="warning">"out of balance with {@extra}"</span>
  } else {
    {@extra}
  }
}
