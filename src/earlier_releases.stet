// What earlier releases saved, and how it's read today. A saved type's `upgrade` calls these, so
// the rest of the server only meets the current shapes.
import json { Json }
import time
import server/store
import ../share/news { Days, News }
import ./course_mail { CourseLetter }
import ./state { Update, UpdateKey }
import ./update_mail { FormerDay, Letter }

// ## Updates

// Before there were courses, every update had one line.
pub fn as_first_line(key: (Text, Text)) -> UpdateKey? { (key.0, key.1, 0) }

// At first no update had `dates`, and then only those about a course did.
pub data UpdateV1 { class_id: Text, title: Text, news: News, at: Moment, dates: Dates? = none }

pub UpdateV1 is store.Row { dates as "week" }

pub data Dates { course_id: Text?, day: time.Date, former_day: time.Date }

pub fn UpdateV1.upgraded(self) -> Update {
  Update {
    class_id: @class_id,
    course_id: @dates?.course_id,
    title: @title,
    news: @news,
    days: @dates.map(it => Days { day: it.day, former_day: it.former_day }),
    at: @at,
  }
}

// ## Waiting mail

// At first a letter had no `former_day`. `kept_day` says that the change left its class on that
// day.
pub data LetterV1 {
  user_id: Text,
  class_id: Text,
  news: News,
  former_day: time.Date? = none,
  kept_day: Bool = false,
}

pub LetterV1 is Json { user_id as "dancer_id" }

pub fn LetterV1.upgraded(self) -> Letter {
  // The claim in `update_mail.as_of_now` is about the letters that have left a day.
  claim (result.user_id, result.class_id, result.news) == (@user_id, @class_id, @news)
  claim if @former_day is some(day) and not @kept_day { result.former_day == some(:left(day)) }

  former_day: FormerDay? = match @former_day {
    some(day) => if @kept_day { :kept(day) } else { :left(day) }
    none => none
  }

  Letter { user_id: @user_id, class_id: @class_id, news: @news, former_day }
}

pub data CourseLetterV1 { user_id: Text, course_id: Text, lines: List<Line> }

pub CourseLetterV1 is Json

// A line always had a `former_day`, even before its letter did.
pub data Line { letter: LetterV1, former_day: time.Date }

pub fn CourseLetterV1.upgraded(self) -> CourseLetter {
  lines = @lines.map(it => LetterV1 { ..it.letter, former_day: it.former_day }.upgraded())
  CourseLetter { user_id: @user_id, course_id: @course_id, lines }
}
