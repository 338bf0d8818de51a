// A course, as it's saved. Each of its weeks is saved as a class.
import time
import ./dance_class { About, Details, Title, Venue }
import ./limits { Limits }

pub type WeekCount = Int where 2 <= it <= 12, "Choose from 2 to 12 weeks."

// What can be edited for all of a course's open weeks at once.
pub data Terms { title: Title, venue: Venue, about: About, time: time.TimeOfDay, limits: Limits }

// A week may have been given a venue or a time that differs from the `usual` one.
pub data Course { teacher_id: Text, usual: Terms }

pub fn terms_of(details: Details) -> Terms {
  Details { title, venue, about, time, limits, .. } = details
  Terms { title, venue, about, time, limits }
}

// A week's details, with these terms in place of its own.
pub fn Terms.over(self, details: Details) -> Details {
  Details { ..details, title: @title, venue: @venue, about: @about, time: @time, limits: @limits }
}

// A week's details once its course has been edited. It keeps its own of whatever wasn't.
pub fn edited(week: Details, before: Terms, after: Terms) -> Details {
  Details {
    ..week,
    title: latest(week.title, before.title, after.title),
    venue: latest(week.venue, before.venue, after.venue),
    about: latest(week.about, before.about, after.about),
    time: latest(week.time, before.time, after.time),
    limits: latest(week.limits, before.limits, after.limits),
  }
}

fn latest<T: Equal + Copy>(own: T, before: T, after: T) -> T {
  if after == before { own } else { after }
}
