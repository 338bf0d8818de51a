// A class, as it's saved. A form shows the message that follows each `where`.
import time
import ../share/parts { Choice }
import ./limits { Limits }
import ./signup { Signup }

// A title goes in the subject of an email, where a control character would stop it being sent.
pub type Title = Text
  where not it.is_blank()
      and it.char_count() <= 80
      and it.bytes.all(byte => byte >= ' ' and byte != 127),
    "Enter a title of up to 80 characters, on one line."

pub type Venue = Text
  where not it.is_blank() and it.char_count() <= 120, "Say where it is, in up to 120 characters."

pub type About = Text where it.char_count() <= 1_000, "Keep this to 1,000 characters."

// All that the teacher says about a class. `day` and `time` are by the clocks of `zone`, which is a
// name such as Europe/Berlin.
pub data Details {
  title: Title,
  venue: Venue,
  about: About,
  day: time.Date,
  time: time.TimeOfDay,
  zone: Text,
  limits: Limits,
}

// `starts` is the moment that the details' day, time and zone come to. A week of a course is a
// class too, and has that course's id.
pub data Class {
  teacher_id: Text,
  details: Details,
  starts: Moment,
  is_canceled: Bool = false,
  signups: List<Signup> = [],
  course_id: Text? = none,
}

// A class, with the id that it's saved under.
pub data ClassRow { id: Text, class: Class }

pub type Status = open | started | canceled

pub fn Class.status(self, now: Moment) -> Status {
  if @is_canceled { :canceled } else if now >= @starts { :started } else { :open }
}

// A class stays on the timetable while it's being taught, so that its list is at hand.
pub const time_in_class = 3h

pub fn Class.is_past(self, now: Moment) -> Bool { @starts < now - time_in_class }

pub fn Class.lists(self, dancer_id: Str) -> Bool { @signups.any(it => it.dancer_id == dancer_id) }

pub fn Class.choice_of(self, dancer_id: Str) -> Choice? {
  @signups.first_where(it => it.dancer_id == dancer_id)?.choice
}

// When and where a class is, which is what a dancer plans their evening by.
pub data Schedule { starts: Moment, venue: Text }

pub fn Class.schedule(self) -> Schedule { Schedule { starts: @starts, venue: @details.venue } }

expect Title.of("Forró") is not none and Title.of("Tango\nBcc: all") is none
