// A course for a scene to play in, and the calls that people make about it.
import calls { Edit, ExportCall, Seen }
import server/scenarios { TestClient }
import ../share/parts { Choice }
import ../share/standing { Standing }
import ./account { joined }
import ./course { Terms }
import ./course_page { CoursePage }
import ./course_places
import ./course_register
import ./course_teaching { Plan }
import ./dance_class { Details }
import ./fixtures { lindy_hop }
import ./places { PlacesInLine }
import ./studio { Posted, teacher }

// A course that Tess has posted. `week_ids` are in the order that they were posted.
pub data PostedCourse { tess: TestClient, id: Text, week_ids: List<Text> }

// Its weeks are on Fridays, from March 5.
pub fn posted_course(size: Int = 4, max_imbalance: Int = 0, week_count: Int = 3) -> PostedCourse {
  course_by(teacher(), lindy_hop(size, max_imbalance), week_count)
}

pub fn course_by(tess: TestClient, first_week: Details, week_count: Int = 3) -> PostedCourse {
  id = tess.send(Server.course_teaching.post(Plan { first_week, week_count }))
  week_ids = tess.send(Server.course_page.show(id)).weeks.map(it => copy it.summary.id)
  PostedCourse { tess, id, week_ids }
}

// The first week's number is 1.
pub fn PostedCourse.week(self, number: Int) -> Posted {
  Posted { tess: @tess, id: @week_ids[number - 1] }
}

pub fn PostedCourse.page_for(self, person: TestClient) -> CoursePage {
  person.send(Server.course_page.show(@id))
}

pub fn PostedCourse.path(self) -> Text { "/courses/{@id}" }

// For each week, "lead", "follow", a place in line such as "2", or "-" if it doesn't list them.
pub fn PostedCourse.places(self, dancer: TestClient) -> Text {
  @page_for(dancer).weeks
    .map(week => match week.place_in_line {
      some(place) => "{place}"
      none => Text(week.summary.mine?.part?.name else "-")
    })
    .join(" ")
}

pub fn PostedCourse.signing_up(self, choice: Choice) -> ExportCall<()> {
  shown = @page_for(@tess).weeks.map(it => (copy it.summary.id, copy it.summary.schedule))
  Server.course_places.sign_up(@id, Seen.of(shown), choice)
}

// Has someone join the app and sign up.
pub fn PostedCourse.add(self, name: Str, choice: Choice) -> ignorable TestClient {
  dancer = joined(name)
  dancer.send(@signing_up(choice))
  dancer
}

pub fn PostedCourse.leaving(self, dancer: TestClient) -> ExportCall<()> {
  var shown = List<(Text, Standing)>()
  for week in @page_for(dancer).weeks {
    if week.summary.mine is some(standing) { shown.push((week.summary.id, standing)) }
  }

  Server.course_places.leave(@id, Seen.of(shown))
}

// `after` is the place in line that the dancer expects in each week, or 0 if they'd be in.
pub fn PostedCourse.changing(
  self,
  dancer: TestClient,
  choice: Choice,
  after: [Int] = [0; 12],
) -> ExportCall<()> {
  var shown = List<(Text, PlacesInLine)>()
  for at, week in @page_for(dancer).weeks {
    if week.summary.status is not :open or week.summary.mine is none { continue }
    in_line = PlacesInLine {
      before: week.place_in_line,
      after: if after[at] > 0 { after[at] } else { none },
    }

    shown.push((week.summary.id, in_line))
  }

  Server.course_places.change_choice(@id, Seen.of(shown), choice)
}

// "I can't come"
pub fn PostedCourse.miss(self, dancer: TestClient, number: Int) {
  dancer.send(@week(number).withdrawing(dancer))
}

// "I can come after all"
pub fn PostedCourse.coming_back(self, number: Int) -> ExportCall<()> {
  week = @week(number)
  Server.course_places.come_back(week.id, Seen.of(week.seen_by(@tess).schedule))
}

pub fn PostedCourse.removing(self, name: Str) -> ExportCall<()> {
  shown = @tess.send(Server.course_register.show(@id))
  row = shown.rows.first_where(it => it.name == name) else panic("not signed up")
  var is_in = List<(Text, Bool)>()
  for at, week in shown.weeks {
    if row.places[at] is some(standing) { is_in.push((week.id, standing.part is not none)) }
  }

  Server.course_register.remove(@id, row.dancer_id, Seen.of(is_in))
}

pub fn PostedCourse.editing(self, make_edit: fn(edit Terms)) -> ExportCall<Terms> {
  before = @page_for(@tess).usual
  var after = copy before
  make_edit(edit after)
  Server.course_teaching.update(@id, Edit.of(before, after))
}

pub fn PostedCourse.canceling(self) -> ExportCall<()> {
  shown = @page_for(@tess).weeks.map(it => (copy it.summary.id, copy it.summary.details))
  Server.course_teaching.cancel(@id, Seen.of(shown))
}
