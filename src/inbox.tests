// What a person in a scene has been told, in their updates and by email.
import test_tabs { css }
import server/scenarios { Checkpoint, OutgoingCall, TestClient, checkpoint, set_peer, wait }
import ../share/news { News }
import ./account { address_of }
import ./updates { ListedUpdate }

// ## Updates, newest first

pub fn updates_of(person: TestClient) -> List<ListedUpdate> { person.send(Server.updates.list()) }

pub fn news_of(person: TestClient) -> List<News> {
  updates_of(person).map(it => it.report.first_news())
}

// What each one says.
pub fn told(person: TestClient) -> List<Text> {
  listed = updates_of(person)
  expect listed.all(it => it.report is :dated(_))
  listed.map(it => it.report.sentences(it.title).join(". "))
}

// The same sentences, as a browser shows them.
pub fn told_on_screen(person: TestClient) -> List<Text> {
  tab = person.open_tab("/updates")
  shown = tab.texts(css(".updates a"))
  tab.close()
  shown
}

// ## Mail, which takes a moment to go, so `wait` first

pub fn mails(since: Checkpoint, name: Str) -> List<OutgoingCall> {
  since.outgoing_calls("MAIL {address_of(name)}")
}

// These two are sorted, since mail goes in any order.
pub fn subjects(since: Checkpoint, name: Str) -> List<Text> {
  mails(since, name).map(it => it.header("subject")).sorted()
}

pub fn first_paragraphs(since: Checkpoint, name: Str) -> List<Text> {
  mails(since, name).map(mail => first_paragraph(mail.body.lines())).sorted()
}

fn first_paragraph(lines: [Str]) -> Text { lines[..lines.find("") else lines.size].join(" ") }

// Mail is down while `meanwhile` runs, and is then given time to go. Returns the moment that it
// came back. The scene fails if the server never tries to send any, unless `may_be_quiet`.
pub fn mail_outage(may_be_quiet: Bool = false, meanwhile: fn()) -> Checkpoint {
  set_peer("smtp", :down, optional: may_be_quiet)
  meanwhile()
  since = checkpoint()
  set_peer("smtp", :ok, optional: may_be_quiet)
  wait(30m)
  since
}
