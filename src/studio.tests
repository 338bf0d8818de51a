// A class for a scene to play in, and the calls that people make about it.
import calls { Edit, ExportCall, Seen }
import test_tabs { BrowserTab, css }
import server/scenarios { TestClient }
import ../share/parts { Choice, Part }
import ../share/standing { Standing }
import ./account { joined }
import ./class_page { ClassPage }
import ./class_summary { Summary }
import ./dance_class { Details }
import ./fixtures { lindy_hop }
import ./forecast { Outcome }
import ./people { invited }
import ./places { PlacesInLine }
import ./register { Row }
import ./teaching
import ./timetable

pub fn teacher(name: Str = "Tess") -> TestClient { invited(name, :teacher).0 }

// A class that Tess has posted.
pub data Posted { tess: TestClient, id: Text }

pub fn posted(size: Int = 6, max_imbalance: Int = 1) -> Posted {
  posted_by(teacher(), lindy_hop(size, max_imbalance))
}

pub fn posted_by(tess: TestClient, details: Details = lindy_hop()) -> Posted {
  Posted { tess, id: tess.send(Server.teaching.post(details)) }
}

// The timetable only has one week of a course, so the rest are read from their own pages.
pub fn Posted.seen_by(self, person: TestClient) -> Summary {
  if person.send(Server.timetable.upcoming()).first_where(it => it.id == @id) is some(listed) {
    return listed
  }

  week = @page_for(person).summary
  if week.course is none { panic("not listed") }
  week
}

pub fn Posted.page_for(self, person: TestClient) -> ClassPage {
  person.send(Server.class_page.show(@id))
}

pub fn Posted.standing(self, dancer: TestClient) -> Standing {
  @seen_by(dancer).mine else panic("not signed up")
}

// Returns "lead", "follow" or "waiting" for each dancer.
pub fn Posted.parts(self, dancers: [TestClient]) -> List<Text> {
  dancers.map(dancer => Text(@standing(dancer).part?.name else "waiting"))
}

// The register, in the order that they signed up.
pub fn Posted.rows(self) -> List<Row> { @tess.send(Server.register.show(@id)).rows }

pub fn Posted.names(self) -> List<Text> { @rows().map(it => copy it.name) }

pub fn Posted.signing_up(self, choice: Choice) -> ExportCall<()> {
  Server.places.sign_up(@id, Seen.of(@seen_by(@tess).schedule), choice)
}

pub fn Posted.withdrawing(self, dancer: TestClient) -> ExportCall<()> {
  Server.places.withdraw(@id, Seen.of(@standing(dancer)))
}

pub fn Posted.changing(
  self,
  choice: Choice,
  in_line: PlacesInLine = PlacesInLine {},
) -> ExportCall<()> {
  Server.places.change_choice(@id, Seen.of(in_line), choice)
}

// What a "Change to" button sends, on a page that may be out of date by then.
pub fn pressing(page: ClassPage, offer: Outcome) -> ExportCall<()> {
  own = page.entries.first_where(it => it.is_me) else panic("not signed up")
  in_line = PlacesInLine { before: own.place_in_line, after: offer.place_in_line }
  Server.places.change_choice(page.summary.id, Seen.of(in_line), offer.choice)
}

pub fn Posted.switching(self, to: Part) -> ExportCall<()> { Server.places.switch_part(@id, to) }

pub fn Posted.editing(self, details: Details) -> ExportCall<Details> {
  Server.teaching.update(@id, Edit.of(@seen_by(@tess).details, details))
}

pub fn Posted.canceling(self) -> ExportCall<()> {
  Server.teaching.cancel(@id, Seen.of(@seen_by(@tess).details))
}

pub fn Posted.removing_first(self) -> ExportCall<()> {
  first = copy @rows()[0]
  Server.register.remove(@id, first.dancer_id, Seen.of(first.standing.part is not none))
}

// Has someone join the app and sign up.
pub fn Posted.add(self, name: Str, choice: Choice) -> ignorable TestClient {
  dancer = joined(name)
  dancer.send(@signing_up(choice))
  dancer
}

// A lead withdraws and signs up to follow, or a follow to lead. Returns the part that they gave up.
pub fn Posted.rejoin_in_other_part(
  self,
  dancer: TestClient,
  meanwhile: fn(Part) = do_nothing,
) -> ignorable Part {
  given_up: Part = if @standing(dancer).choice is :lead { :lead } else { :follow }
  dancer.send(@withdrawing(dancer))
  meanwhile(given_up)
  dancer.send(@signing_up(if given_up is :lead { :follow } else { :lead }))
  given_up
}

pub fn do_nothing(_: Part) {}

// Two leads, four follows and a flexible dancer are in, and Hana, Ines and Jo wait. Returns Ines.
pub fn crowd_with_follows(class: Posted) -> ignorable TestClient {
  for name in ["Al", "Bo"] { class.add(name, :lead) }
  class.add("Cy", :either)
  for name in ["Di", "Eve", "Flo", "Gia", "Hana"] { class.add(name, :follow) }
  ines = class.add("Ines", :follow)
  class.add("Jo", :follow)
  ines
}

pub fn Posted.path(self) -> Text { "/classes/{@id}" }

// The parts of those who are in, by name.
pub fn parts_in(rows: [Row]) -> Map<Text, Part> {
  var parts = Map<Text, Part>()
  for row in rows {
    if row.standing.part is some(part) { parts[row.name] = part }
  }

  parts
}

// The names of the leads, the follows and those who are waiting, on a class's screen.
pub fn lists(tab: BrowserTab) -> List<Text> {
  [css(".leads .name"), css(".follows .name"), css("#waiting .name")].map(
    it => tab.texts(it).join(", ")
  )
}
