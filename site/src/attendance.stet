// The buttons for missing one week of a course, and for coming back to it.
import calls
import widgets/dialog
import ../../share/dates
import ../../share/standing { Standing }
import ../../src/class_summary { Summary }
import ../../src/course_places
import ../../src/forecast { Outcome }
import ../../src/places
import ./wording

// Draws whichever of them applies to the user, if either does.
pub view Attendance(week: Summary, comeback: Outcome?) {
  if week.status is :open and week.mine is some(standing) {
    <MissButton week={week} standing={standing}/>
  } else if comeback is some(outcome) {
    <ComeBackButton week={week} outcome={outcome}/>
  }
}

view MissButton(week: Summary, standing: Standing) {
  live decision = calls.deciding_on(standing)

  <button
    aria-label="I can't come on {dates.month_and_day(week.details.day)}"
    on.click={
      if await confirm_missing(week, standing) {
        await Server.places.withdraw(week.id, @decision.seen)
      }
    }
  >
    "I can't come"
  </button>
}

fn confirm_missing(week: Summary, standing: Standing) -> Bool {
  loss = if standing.part is none {
    "You'll lose your place in line for that week."
  } else {
    "Your place that week may go to someone else, who would keep it."
  }

  afterward = if week.course?.open_weeks.count(it => it is not none) == 1 {
    "It's your only open week, so you'll have left the course."
  } else {
    "If you can come after all, you'll go to the end of its list."
  }

  await dialog.confirm(
    "Miss {dates.month_and_day(week.details.day)}?",
    detail: "{loss} {afterward}",
    accept: "Yes, miss it",
    decline: "Stay",
    is_destructive: true,
  )
}

view ComeBackButton(week: Summary, outcome: Outcome) {
  live decision = calls.deciding_on(week.schedule)

  <div class="comeback">
    <button
      aria-label="I can come after all on {dates.month_and_day(week.details.day)}"
      aria-describedby="comeback-{week.id}"
      disabled={outcome.is_line_full}
      on.click={await Server.course_places.come_back(week.id, @decision.seen)}
    >
      "I can come after all"
    </button>
    <small id="comeback-{week.id}" class={if outcome.part is none { "muted" } else { "success" }}>
      {wording.what_if(outcome)}
    </small>
  </div>
}
