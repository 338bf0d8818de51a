// What earlier releases saved, and how it's read today. A saved type's `upgrade` calls these, so
// the rest of the server only meets the current shapes.
import time
import server/store
import ../share/news { Days, News }
import ./state { Update, UpdateKey }

// ## Updates

// Before there were courses, every update had one line.
pub fn as_first_line(key: (Text, Text)) -> UpdateKey? { (key.0, key.1, 0) }

// At first no update had `dates`, and then only those about a course did.
pub data UpdateV1 { class_id: Text, title: Text, news: News, at: Moment, dates: Dates? = none }

pub UpdateV1 is store.Row { dates as "week" }

pub data Dates { course_id: Text?, day: time.Date, former_day: time.Date }

pub fn UpdateV1.upgraded(self) -> Update {
  Update {
    class_id: @class_id,
    course_id: @dates?.course_id,
    title: @title,
    news: @news,
    days: @dates.map(it => Days { day: it.day, former_day: it.former_day }),
    at: @at,
  }
}
