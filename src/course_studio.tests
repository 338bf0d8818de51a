// A course for a scene to play in, and the calls that people make about it.
import calls { ExportCall, Seen }
import server/scenarios { TestClient }
import ../share/news
import ./course_page { CoursePage }
import ./course_teaching { Plan }
import ./dance_class { Details }
import ./fixtures { lindy_hop }
import ./studio { Posted, teacher }
import ./updates

// A course that Tess has posted. `week_ids` are in the order that they were posted.
pub data PostedCourse { tess: TestClient, id: Text, week_ids: List<Text> }

// Its weeks are on Fridays, from March 5.
pub fn posted_course(size: Int = 4, max_imbalance: Int = 0, week_count: Int = 3) -> PostedCourse {
  course_by(teacher(), lindy_hop(size, max_imbalance), week_count)
}

pub fn course_by(tess: TestClient, first_week: Details, week_count: Int = 3) -> PostedCourse {
  id = tess.send(Server.course_teaching.post(Plan { first_week, week_count }))
  week_ids = tess.send(Server.course_page.show(id)).weeks.map(it => copy it.summary.id)
  PostedCourse { tess, id, week_ids }
}

// The first week's number is 1.
pub fn PostedCourse.week(self, number: Int) -> Posted {
  Posted { tess: @tess, id: @week_ids[number - 1] }
}

pub fn PostedCourse.page_for(self, person: TestClient) -> CoursePage {
  person.send(Server.course_page.show(@id))
}

pub fn PostedCourse.path(self) -> Text { "/courses/{@id}" }

pub fn PostedCourse.canceling(self) -> ExportCall<()> {
  shown = Map.of(@page_for(@tess).weeks, it => (copy it.summary.id, copy it.summary.details))
  Server.course_teaching.cancel(@id, Seen.of(shown))
}

// What each of a person's updates says, newest first.
pub fn told(person: TestClient) -> List<Text> {
  person.send(Server.updates.list()).map(update => match update.course {
    some(course) => news.sentences(update.title, course.weeks).join(". ")
    none => update.news.sentence(update.title)
  })
}
