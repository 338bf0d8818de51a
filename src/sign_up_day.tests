// Plays generated actions on the real server, and on the model. A server that refused a fair
// request, or acted for the wrong dancer, would keep every rule in `State`, but fails here.
import calls { Seen }
import server/scenarios { TestClient, kill, start }
import ../share/news { News }
import ../share/parts { Choice, Part }
import ./account { joined, signed_in }
import ./class_page { ClassPage }
import ./fixtures { lindy_hop }
import ./inbox { news_of }
import ./limits { Limits }
import ./main { play }
import ./model { Dancer }
import ./people { id_of }
import ./register { Row }
import ./studio { Posted, parts_in, posted, pressing }

type Person = ann | bo | cy | di | ed | flo
type Couples = Int where 1 <= it <= 3
type Slack = Int where 0 <= it <= 2

type Action =
  | press(Person, Choice)  // to sign up, or to change their choice
  | switch(Person, Part)
  | withdraw(Person)
  | remove(Person)
  | disable(Person)  // and then enable them, so that they can go on
  | set_limits(Couples, Slack)
  | restart

type Actions = List<Action> where it.size <= 16

// `list` and `limits` are the model's.
data Day { class: Posted, clients: List<TestClient>, list: List<Dancer> = [], limits: Limits }

test "each button does what it says, and the server agrees with the model" (
  couples: Couples,
  slack: Slack,
  first_choices: [Choice; 5],
  later: Actions,
) with scenarios {
  set_time_limit(120s)
  play(() => {
    var day = Day(couples, slack)
    for at, choice in first_choices { day.check(:press(Person.all[at], choice)) }
    for action in later { day.check(action) }
  })
}

// Few generated actions meet a flexible dancer who is in, so here three or more chose either.
test "each switch of part does what its button says, and agrees with the model" (
  couples: Couples,
  slack: Slack,
  other_choices: [Choice; 3],
  meanwhile: Action,
  wanted: [Part; 6],
) with scenarios {
  set_time_limit(120s)
  play(() => {
    var day = Day(couples, slack)
    for at, person in Person.all {
      day.act(:press(person, if at % 2 == 0 { :either } else { other_choices[at / 2] }))
    }

    day.act(meanwhile)
    for at, to in wanted { day.check(:switch(Person.all[at], to)) }
  })
}

// Everyone's page is drawn first, so each press puts the later ones further out of date.
test "an old button for a change of choice does what it showed, or nothing" (
  couples: Couples,
  slack: Slack,
  first_choices: [Choice; 6],
  meanwhile: [Action; 2],
  changes: [Choice; 6],
) with scenarios {
  set_time_limit(120s)
  play(() => {
    var day = Day(couples, slack)
    for at, choice in first_choices { day.act(:press(Person.all[at], choice)) }
    drawn = day.clients.map(client => day.class.page_for(client))
    for action in meanwhile { day.act(action) }
    for at, choice in changes { day.check_late_change(Person.all[at], drawn[at], choice) }
  })
}

fn Day.new(couples: Couples, slack: Slack) -> Day {
  Day {
    class: posted(couples * 2, slack),
    clients: Person.all.map(person => joined(person.name)),
    limits: Limits { size: couples * 2, max_imbalance: slack },
  }
}

fn Day.check(edit self, action: Action) {
  (before, heard) = (@class.rows(), @clients.map(it => news_of(it)))
  @act(action)

  after = @class.rows()
  expect after.map(row => Dancer {
    name: row.name,
    choice: row.standing.choice,
    is_in: row.standing.part is not none,
  }) == @list

  for at, person in Person.all {
    due = news_due(person, action, before, after)
    has_switched = action is :switch(actor, _)
      and actor == person
      and part_of(person, before) != part_of(person, after)
    is_superseded = has_switched or due is [:part_changed(_)]
    kept = heard[at].filter(it => not (is_superseded and it is :part_changed(_)))
    expect news_of(@clients[at]) == due + kept
  }
}

fn Day.act(edit self, action: Action) {
  match action {
    :press(person, choice) => @press(person, choice)
    :switch(person, to) => @switch(person, to)
    :withdraw(person) => if @position_of(person) is some(at) {
      client = @clients[Int(person)]
      client.send(@class.withdrawing(client))
      _ = @list.remove(at)
    }
    :remove(person) => if @position_of(person) is some(at) {
      @class.tess.send(
        Server.register.remove(@class.id, @class.rows()[at].dancer_id, Seen.of(@list[at].is_in))
      )
      _ = @list.remove(at)
    }
    :disable(person) => {
      admin = signed_in("admin")
      for is_disabled in [true, false] {
        admin.send(Server.people.set_disabled(id_of(admin, person.name), is_disabled))
      }

      @clients[Int(person)] = signed_in(person.name)
      @list.retain(it => it.name != person.name)
    }
    :set_limits(couples, slack) => {
      details = lindy_hop(couples * 2, slack)
      if details.limits.size < @list.count(it => it.is_in) {
        expect @class.tess.send(@class.editing(details)) fails e
          and e.message.contains("already in")
      } else {
        @limits = @class.tess.send(@class.editing(details)).limits
        expect @limits == details.limits
      }
    }
    :restart => {
      kill()
      start([])
    }
  }

  model.let_in(edit @list, @limits)
}

fn Day.press(edit self, person: Person, choice: Choice) {
  (client, before) = (copy @clients[Int(person)], @class.rows())
  page = @class.page_for(client)
  expect page.offers.map(it => it.choice)
    == Choice.all.filter(it => @may_choose(person, it, before))
  offer = page.offers.first_where(it => it.choice == choice) else {
    // The page has no such button, but anyone can send the call. It mustn't change anything.
    if @class.standing(client).choice == choice {
      client.send(@class.changing(choice))
    } else if part_of(person, before)?.other().name == choice.name {
      advice =
        model.way_to_other_part(@list, parts_in(before), @limits, person.name, is_week: false)
      expect client.send(@class.changing(choice)) fails e
        and e.kind is :invalid
        and e.message == "Your place is for the other part. {advice}"
    } else {
      expect client.send(@class.changing(choice)) fails e and e.kind is :invalid
    }

    return
  }

  if @position_of(person) is some(at) {
    client.send(pressing(page, offer))
    @list[at].choice = choice
    if not @list[at].is_in {
      moved = @list.remove(at)
      @list.push(moved)
    }
  } else {
    client.send(@class.signing_up(choice))
    @list.push(Dancer { name: person.name, choice })
  }

  after = @class.rows()
  expect part_of(person, after) == offer.part
  expect offer.brings_in == Person.all.count(
    other => other != person
      and part_of(other, before) is none
      and part_of(other, after) is not none
  )
  if offer.part is none {
    expect offer.place_in_line
      == after.count(it => it.standing.part is none and it.standing.choice == choice)
  } else {
    expect offer.place_in_line is none
  }
}

// The call is sent whether or not the page has a button for it.
fn Day.switch(self, person: Person, to: Part) {
  (client, before) = (copy @clients[Int(person)], parts_in(@class.rows()))
  offer = @class.page_for(client).switch
  expected = model.after_switch(@list, before, @limits, person.name, to)
  if expected is none {
    expect client.send(@class.switching(to)) fails e and e.kind is :invalid
  } else {
    client.send(@class.switching(to))
  }

  after = parts_in(@class.rows())
  expect after == (expected else before)
  is_flexible = @list.any(it => it.name == person.name and it.choice == :either)
  expect offer?.to == if is_flexible { before.get(person.name)?.other() } else { none }
  if offer is some(button) and button.to == to {
    expect after.count((name, part) => before[name] != part) == match button.outcome {
      :refused(_) => 0
      :alone => 1
      :trade => 2
    }
  }
}

fn Day.check_late_change(self, person: Person, drawn: ClassPage, choice: Choice) {
  offer = drawn.offers.first_where(it => it.choice == choice) else return
  (client, before) = (copy @clients[Int(person)], @class.rows())
  is_still_true = places_in_line(@class.page_for(client), choice) == places_in_line(drawn, choice)
  _ = client.post_call(pressing(drawn, offer))
  if is_still_true {
    expect @class.standing(client).choice == choice
  } else {
    expect @class.rows() == before
  }
}

// The place in line that a dancer would give up, and the one that they'd get. None means in.
fn places_in_line(page: ClassPage, choice: Choice) -> (Int?, Int?)? {
  own = try page.entries.first_where(it => it.is_me)
  offer = try page.offers.first_where(it => it.choice == choice)
  (own.place_in_line, offer.place_in_line)
}

fn Day.may_choose(self, person: Person, choice: Choice, rows: [Row]) -> Bool {
  at = @position_of(person) else return true
  if @list[at].choice == choice { return false }
  part = part_of(person, rows) else return true
  (choice == :either or choice.name == part.name)
    and @list[..at].all(it => it.is_in or it.choice != choice)
}

fn news_due(person: Person, action: Action, before: [Row], after: [Row]) -> List<News> {
  is_taken_off = action == :remove(person) or action == :disable(person)
  if is_taken_off and before.any(it => it.name == person.name) { return [:removed] }
  if action is :press(actor, _) | :switch(actor, _) and actor == person { return [] }
  match (part_of(person, before), part_of(person, after)) {
    (none, some(part)) => [:admitted(part)]
    (some(was), some(part)) if was != part => [:part_changed(part)]
    else => []
  }
}

fn Day.position_of(self, person: Person) -> Size? { @list.find_where(it => it.name == person.name) }

fn part_of(person: Person, rows: [Row]) -> Part? {
  rows.first_where(it => it.name == person.name)?.standing.part
}
