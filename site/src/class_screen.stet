// One class: what it is, where the dancer stands, who is in and who is waiting.
import browser
import calls
import icons { Icon }
import router
import widgets/dialog
import widgets/toasts
import ../../src/class_page
import ../../src/class_summary { Summary }
import ../../src/teaching
import ./class_facts { ClassFacts, DayTile }
import ./floor { Floor, WaitingList }
import ./layout { Shell }
import ./your_place { WeekPlace, YourPlace }

view ClassScreen(id: Text) at "/classes/{id}" in Shell {
  live page = await Server.class_page.show(id)
  live summary = @page.summary
  live details = @summary.details

  <title>{@details.title}</title>
  <header>
    <DayTile day={@details.day}/>
    <div class="words">
      <h1>{@details.title}</h1>
      <ClassFacts summary={@summary}>
        if @summary.course is some(course) {
          <li>
            <Icon name={icons.calendar_range}/>
            <a href="/courses/{course.id}">"One of a course of {course.week_count} weeks"</a>
          </li>
        }
      </ClassFacts>
    </div>
    <CopyLinkButton/>
  </header>
  if @page.may_manage { <TeacherTools summary={@summary}/> }
  if not @details.about.is_blank() { <p class="about">{@details.about}</p> }
  if @summary.status is :canceled { <p class="alert danger">"This class has been canceled."</p> }
  if @summary.status is :started {
    <p class="alert">"This class has started, so its list is closed."</p>
  }
  if @summary.status is :open and not @summary.is_teaching {
    match @summary.course {
      some(course) => <WeekPlace page={@page} course_id={course.id}/>
      none => <YourPlace page={@page}/>
    }
  }
  <div class="lists">
    <Floor entries={@page.entries} summary={@summary}/>
    <WaitingList entries={@page.entries} is_open={@summary.status is :open}/>
  </div>
}

// A dancer who is waiting can send this to a friend who dances the other part.
pub view CopyLinkButton() {
  <button class="copy" on.click={await copy_link()}><Icon name={icons.link}/>"Copy link"</button>
}

fn copy_link() {
  if await Clipboard.write("{window.origin}{router.shown_url()}") {
    toasts.show("The link has been copied.", kind: :success)
  } else {
    toasts.show("That didn't work. Copy the link from the address bar.", kind: :warning)
  }
}

view TeacherTools(summary: Summary) {
  live decision = calls.deciding_on(summary.details)
  live noun = if summary.course is none { "class" } else { "week" }

  <div class="row">
    <a class="button" href="/classes/{summary.id}/register">
      <Icon name={icons.clipboard_list}/>"Class register"
    </a>
    if summary.status is :open {
      <a class="button" href="/classes/{summary.id}/edit"><Icon name={icons.pencil}/>"Edit"</a>
    }
    if summary.course is none {
      <a class="button" href="/new-class?repeat={summary.id}">
        <Icon name={icons.repeat}/>"Repeat"
      </a>
    }
    if summary.status is :open {
      <button
        class="ghost"
        on.click={
          if await confirm_canceling(@noun) {
            await Server.teaching.cancel(summary.id, @decision.seen)
          }
        }
      >
        "Cancel {@noun}"
      </button>
    }
  </div>
}

fn confirm_canceling(noun: Str) -> Bool {
  await dialog.confirm(
    "Cancel this {noun}?",
    detail: "Everyone on its list will be emailed. This can't be undone.",
    accept: "Yes, cancel it",
    decline: "Keep it",
    is_destructive: true,
  )
}
