// When and where a class is, and who teaches it.
import icons { Icon }
import locale
import time
import ../../src/class_summary { Summary }
import ../../src/dance_class { Details }

pub view DayTile(day: time.Date) {
  <div class="day-tile" aria-hidden="true">
    <small>{locale.date(day, :short_weekday)}</small>
    <b>"{day.day}"</b>
    <small>{locale.date(day, :short_month)}</small>
  </div>
}

pub view ClassFacts(summary: Summary, children: view()) {
  <ul class="facts">
    <li>
      <Icon name={icons.clock}/>
      <ClassTime details={summary.details} starts={summary.schedule.starts}/>
    </li>
    <li><Icon name={icons.map_pin}/>{summary.details.venue}</li>
    <li><Icon name={icons.graduation_cap}/>"With {summary.teacher}"</li>
    children()
  </ul>
}

pub view ClassTime(details: Details, starts: Moment) {
  live is_elsewhere = locale.utc_offset(starts, details.zone) != locale.utc_offset(starts)

  <span>
    "{locale.date(details.day)} at {locale.time(details.time)}"
    if @is_elsewhere { " ({details.zone} time)" }
  </span>
}
