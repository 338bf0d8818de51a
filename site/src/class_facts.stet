// When and where a class is, and who teaches it.
import icons { Icon }
import locale
import time
import ../../src/timetable { Summary }

pub view DayTile(day: time.Date) {
  <div class="day-tile" aria-hidden="true">
    <small>{locale.date(day, :short_weekday)}</small>
    <b>"{day.day}"</b>
    <small>{locale.date(day, :short_month)}</small>
  </div>
}

pub view ClassFacts(summary: Summary) {
  live details = summary.details
  live is_elsewhere = locale.utc_offset(summary.schedule.starts, @details.zone)
    != locale.utc_offset(summary.schedule.starts)

  <ul class="facts">
    <li>
      <Icon name={icons.clock}/>
      <span>
        "{locale.date(@details.day)} at {locale.time(@details.time)}"
        if @is_elsewhere { " ({@details.zone} time)" }
      </span>
    </li>
    <li><Icon name={icons.map_pin}/>{@details.venue}</li>
    <li><Icon name={icons.graduation_cap}/>"With {summary.teacher}"</li>
  </ul>
}
