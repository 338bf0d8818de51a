// A course, as it's saved. Each of its weeks is saved as a class.
import time
import ./dance_class { About, Details, Title, Venue }
import ./limits { Limits }

pub type WeekCount = Int where 2 <= it <= 12, "Choose from 2 to 12 weeks."

// What can be edited for all of a course's open weeks at once.
pub data Terms { title: Title, venue: Venue, about: About, time: time.TimeOfDay, limits: Limits }

// A week may have been given a venue or a time that differs from the `usual` one.
pub data Course { teacher_id: Text, usual: Terms }

pub fn terms_of(details: Details) -> Terms {
  Details { title, venue, about, time, limits, .. } = details
  Terms { title, venue, about, time, limits }
}

// A week's details, with these terms in place of its own.
pub fn Terms.over(self, details: Details) -> Details {
  Details { ..details, title: @title, venue: @venue, about: @about, time: @time, limits: @limits }
}
