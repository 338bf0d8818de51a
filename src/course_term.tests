// Plays a generated term on the real server, and on a model that's written from the ticket. The
// model has a list for each week, and each dancer's updates. It calls none of the server's code.
import time
import zone
import server/scenarios { TestClient, checkpoint, kill, start, wait }
import ../share/news { News }
import ../share/parts { Choice, Part }
import ./account { joined, signed_in }
import ./course_studio { PostedCourse, posted_course }
import ./dance_class { Details }
import ./fixtures { lindy_hop, march }
import ./inbox { mails, updates_of }
import ./limits { Limits }
import ./main { play }
import ./model { Dancer }
import ./people { id_of }
import ./studio { parts_in }

type Person = ann | bo | cy | di | ed
type Couples = Int where 1 <= it <= 2
type Slack = Int where 0 <= it <= 1
type Which = Int where 0 <= it <= 2

type Action =
  | press(Person, Choice)  // to sign up, or to change their choice
  | toggle(Person, Which)  // "I can't come", or "I can come after all"
  | switch(Person, Which)  // to the part that they don't have
  | leave(Person)
  | remove(Person)
  | disable(Person)  // and then enable them, so that they can go on
  | set_limits(Couples, Slack)
  | set_venue
  | put_off(Which)  // by eight days, which may be past the next week
  | cancel(Which)
  | let_a_week_start
  | restart

type Actions = List<Action> where it.size <= 12

// `parts` are the server's, since the model leaves open which flexible dancer takes which, except
// in a switch.
data Week {
  id: Text,
  day: time.Date,
  venue: Text = "Corn Hall",
  is_open: Bool = true,
  list: List<Dancer> = [],
  parts: Map<Text, Part> = Map(),
}

// What happened in one week, which an update gives with the day that the week then had.
data Line { week_id: Text, day: time.Date, news: News }

// One update.
type Told = List<Line>

// `weeks` are in the order that they were posted, and each person's `told` is newest first.
data Term {
  course: PostedCourse,
  clients: List<TestClient>,
  limits: Limits,
  weeks: List<Week>,
  told: List<List<Told>>,
  venues: Int = 0,
}

test "each week's list, each button, and each dancer's updates and mail agree with the model" (
  couples: Couples,
  slack: Slack,
  first_choices: [Choice; 4],
  absences: [(Person, Which); 2],
  later: Actions,
) with scenarios {
  set_time_limit(180s)
  play(() => {
    var term = Term(couples, slack)
    for at, choice in first_choices { term.check(:press(Person.all[at], choice)) }
    for (person, which) in absences { term.check(:toggle(person, which)) }
    for action in later { term.check(action) }
  })
}

// Few generated terms have a trade, and the update that it gives has to replace just its week's.
test "trades in two weeks agree with the model" with scenarios {
  set_time_limit(120s)
  play(() => {
    var term = Term(2, 0)
    for person in Person.all { term.check(:press(person, :either)) }
    for which in [0, 1, 0] { term.check(:switch(:ann, which)) }
    expect term.course.places(term.clients[0]) == "lead follow lead"

    // Di was traded in the second week, and now switches back.
    term.check(:switch(:di, 1))
  })
}

fn Term.new(couples: Couples, slack: Slack) -> Term {
  course = posted_course(couples * 2, slack)
  Term {
    weeks: List.filled_by(3, at => Week { id: course.week_ids[at], day: march(5 + 7 * at) }),
    course,
    clients: Person.all.map(person => joined(person.name)),
    limits: Limits { size: couples * 2, max_imbalance: slack },
    told: List.filled(Person.all.size, []),
  }
}

fn Term.check(edit self, action: Action) {
  (before, since) = (copy @weeks, checkpoint())
  @act(action)
  wait(1m)
  for at, edit week in @weeks {
    if week.is_open { model.let_in(edit week.list, @limits) }
    rows = @course.week(at + 1).rows()
    expect week.list == rows.map(row => Dancer {
      name: row.name,
      choice: row.standing.choice,
      is_in: row.standing.part is not none,
    })

    if action is :switch(..) { expect week.parts == parts_in(rows) }
    week.parts = parts_in(rows)
  }

  for at, person in Person.all {
    due = news_due(person, action, before, @weeks)
    add_update(edit @told[at], due)
    listed = updates_of(@clients[at]).map(it => match (it.topic, it.report) {
      (:course(id), :dated(lines)) if id == @course.id => copy lines
      else => panic("every update is about the course, and has dates")
    })

    expect listed.map(lines => lines.map(it => in_words(it.days.day, it.news)).sorted())
      == @told[at].map(lines => lines.map(it => in_words(it.day, it.news)).sorted())

    is_mailed = due.any(it => it.news is not :part_changed(_)) and action != :disable(person)
    expect mails(since, person.name).size == Int(is_mailed)
  }
}

// ## What's done

fn Term.act(edit self, action: Action) {
  tess = copy @course.tess
  match action {
    :press(person, choice) => @press(person, choice)
    :toggle(person, which) => @toggle(person, which)
    :switch(person, which) => @switch(person, which)
    :leave(person) => if @choice_of(person) is not none {
      @clients[Int(person)].send(@course.leaving(@clients[Int(person)]))
      @take_off(person)
    }
    :remove(person) => if @choice_of(person) is not none {
      tess.send(@course.removing(person.name))
      @take_off(person)
    }
    :disable(person) => {
      admin = signed_in("admin")
      for is_disabled in [true, false] {
        admin.send(Server.people.set_disabled(id_of(admin, person.name), is_disabled))
      }

      @clients[Int(person)] = signed_in(person.name)
      @take_off(person)
    }
    :set_limits(couples, slack) => if not @open().is_empty() {
      limits = Limits { size: couples * 2, max_imbalance: slack }
      editing = @course.editing(it => { it.limits = limits })
      if @open().first_where(week => week.list.count(it => it.is_in) > limits.size) is some(week) {
        expect tess.send(editing) fails e and e.message.starts_with(date_of(week))
      } else {
        @limits = tess.send(editing).limits
      }
    }
    :set_venue => if not @open().is_empty() {
      @venues += 1
      venue = "Room {@venues}"
      _ = tess.send(@course.editing(it => { it.venue = venue }))
      for edit week in @weeks {
        if week.is_open { week.venue = venue }
      }
    }
    :put_off(which) => if @weeks[which].is_open {
      (week, day) = (@course.week(which + 1), @weeks[which].day.plus_days(8) else never)
      _ = tess.send(week.editing(Details { ..week.seen_by(tess).details, day }))
      @weeks[which].day = day
    }
    :cancel(which) => if @weeks[which].is_open {
      tess.send(@course.week(which + 1).canceling())
      @weeks[which].is_open = false
    }
    :let_a_week_start => @let_a_week_start()
    :restart => {
      kill()
      start([])
    }
  }
}

fn Term.let_a_week_start(edit self) {
  day = @open().first()?.day else return
  wait(day.at(lindy_hop().time) - Clock.now())
  for edit week in @weeks {
    if week.day <= day { week.is_open = false }
  }

  // A session doesn't last all term.
  @course.tess = signed_in("Tess")
  @clients = Person.all.map(person => signed_in(person.name))
}

fn Term.press(edit self, person: Person, choice: Choice) {
  (client, chosen) = (copy @clients[Int(person)], @choice_of(person))
  if @open().is_empty() or chosen == choice { return }
  page = @course.page_for(client)
  offer = page.offers.first_where(it => it.choice == choice) else panic("there's no such button")
  promised = page.weeks.map(it => offer.outcomes.get(it.summary.id)?.place_in_line else 0)
  call = match chosen {
    some(_) => @course.changing(client, choice, promised)
    none => @course.signing_up(choice)
  }

  if @open().first_where(week => refuses_change(week, person, choice)) is some(week) {
    expect client.send(call) fails e
      and e.message.starts_with(date_of(week))
      and offer.refusal == e.message
    if week.parts.get(person.name)?.other().name == choice.name {
      advice = model.way_to_other_part(week.list, week.parts, @limits, person.name, is_week: true)
      expect offer.refusal == "{date_of(week)}Your place is for the other part. {advice}"
    }

    return
  }

  client.send(call)
  var affected = Set<Text>()
  for edit week in @weeks {
    own = week.list.find_where(it => it.name == person.name)
    if not week.is_open or (own is none and chosen is not none) { continue }
    affected.add(week.id)
    if own is some(at) and week.list[at].is_in {
      week.list[at].choice = choice
    } else {
      week.list.retain(it => it.name != person.name)
      week.list.push(Dancer { name: person.name, choice })
    }
  }

  expect offer.refusal is none and offer.outcomes.size == affected.size
  for week in @course.page_for(client).weeks.filter(it => affected.has(it.summary.id)) {
    outcome = offer.outcomes[week.summary.id]
    expect (week.summary.mine?.part, week.place_in_line) == (outcome.part, outcome.place_in_line)
  }
}

fn refuses_change(week: Week, person: Person, choice: Choice) -> Bool {
  part = week.parts.get(person.name) else return false
  at = week.list.find_where(it => it.name == person.name) else never
  (choice != :either and choice.name != part.name)
    or week.list[..at].any(it => not it.is_in and it.choice == choice)
}

fn Term.toggle(edit self, person: Person, which: Which) {
  (client, id) = (copy @clients[Int(person)], copy @weeks[which].id)
  is_listed = lists(@weeks[which], person)
  comeback = @course.week(which + 1).page_for(client).comeback
  if @weeks[which].is_open and is_listed {
    expect comeback is none
    @course.miss(client, which + 1)
    @weeks[which].list.retain(it => it.name != person.name)
  } else if @weeks[which].is_open and @choice_of(person) is some(choice) {
    client.send(@course.coming_back(which + 1))
    @weeks[which].list.push(Dancer { name: person.name, choice })
    week = @course.page_for(client).weeks.first_where(it => it.summary.id == id) else never
    expect comeback is some(outcome)
      and (week.summary.mine?.part, week.place_in_line) == (outcome.part, outcome.place_in_line)
  } else {
    expect comeback is none
    expect client.send(@course.coming_back(which + 1)) fails e and e.kind is :invalid
  }
}

fn Term.switch(edit self, person: Person, which: Which) {
  (client, week) = (copy @clients[Int(person)], copy @weeks[which])
  to = week.parts.get(person.name)?.other() else Part.lead
  call = @course.week(which + 1).switching(to)
  if week.is_open
      and model.after_switch(week.list, week.parts, @limits, person.name, to) is some(parts) {
    client.send(call)
    @weeks[which].parts = parts
    drop_part_changes(edit @told[Int(person)], [week.id])
  } else {
    expect client.send(call) fails e and e.message.starts_with(date_of(week))
  }
}

fn Term.take_off(edit self, person: Person) {
  for edit week in @weeks {
    if week.is_open { week.list.retain(it => it.name != person.name) }
  }
}

fn Term.open(self) -> List<Week> { @weeks.filter(it => it.is_open).sorted_by(it => it.day) }

fn Term.choice_of(self, person: Person) -> Choice? {
  @open().flat_map(it => copy it.list).first_where(it => it.name == person.name)?.choice
}

fn lists(week: Week, person: Person) -> Bool { week.list.any(it => it.name == person.name) }

fn date_of(week: Week) -> Text { "{zone.format("%B %-d", week.day.at(lindy_hop().time))}: " }

// ## What's told

fn news_due(person: Person, action: Action, before: [Week], after: [Week]) -> Told {
  if action is :press(actor, _) | :toggle(actor, _) | :switch(actor, _) | :leave(actor)
      and actor == person {
    return []
  }

  var due: Told = []
  for at, was in before {
    week = after[at]
    if not lists(was, person) { continue }
    var happened = List<News>()
    if not lists(week, person) { happened.push(:removed) }
    if was.is_open and action == :cancel(at) { happened.push(:canceled) }
    if week.day != was.day or week.venue != was.venue { happened.push(:moved) }
    match (was.parts.get(person.name), week.parts.get(person.name)) {
      (none, some(part)) => happened.push(:admitted(part))
      (some(had), some(part)) if had != part => happened.push(:part_changed(part))
      else => {}
    }

    due.append(happened.map(news => Line { week_id: week.id, day: week.day, news }))
  }

  due
}

fn add_update(edit told: List<Told>, due: Told) {
  changed = due.filter(it => it.news is :part_changed(_)).map(it => copy it.week_id)
  drop_part_changes(edit told, changed)
  if not due.is_empty() { told.insert(0, due) }
}

fn drop_part_changes(edit told: List<Told>, week_ids: [Text]) {
  for edit update in told {
    update.retain(it => it.news is not :part_changed(_) or not week_ids.has(it.week_id))
  }

  told.retain(update => not update.is_empty())
}

fn in_words(day: time.Date, news: News) -> Text { news.sentence("it", "on {day}") }
