// A flexible dancer switches part.
import tasks
import test_tabs { BrowserTab, css }
import server/scenarios { TestClient, anonymous, checkpoint, kill, start, wait }
import ../share/parts { Choice }
import ./account { signed_in }
import ./course_studio { posted_course }
import ./dance_class { Details }
import ./fixtures { lindy_hop }
import ./inbox { mails, news_of, told, updates_of }
import ./main { play }
import ./studio { Posted, lists, posted }
import ./updates

with scenarios, test_tabs

const out_of_balance =
  "The class would be out of balance, and no flexible dancer can trade with you."

const not_flexible = "Only a dancer who chose either, and is in, can switch part."

// Di and Fay lead, and Eli and Gus follow.
fn four_flexible(class: Posted) -> List<TestClient> {
  ["Di", "Eli", "Fay", "Gus"].map(name => class.add(name, :either))
}

// ## On the server

test "a dancer crosses alone and back again, stays flexible, and nobody is told" {
  play(() => {
    class = posted(size: 10, max_imbalance: 1)
    dancers = [class.add("Ann", :follow), class.add("Cy", :lead), class.add("Di", :either)]
    (di, before, heard) = (dancers[2], class.rows(), dancers.map(it => told(it)))
    expect class.parts(dancers) == ["follow", "lead", "lead"]
    di.send(class.switching(:follow))
    expect class.parts(dancers) == ["follow", "lead", "follow"]
    expect class.standing(di).choice is :either
    di.send(class.switching(:lead))
    expect class.rows() == before and dancers.map(it => told(it)) == heard
  })
}

test "a dancer trades with the last flexible one, who gets an update and no email" {
  play(() => {
    class = posted(size: 4, max_imbalance: 0)
    dancers = four_flexible(class) + [class.add("Bo", :follow)]
    expect class.parts(dancers) == ["lead", "follow", "lead", "follow", "waiting"]
    wait(1m)
    (heard, since) = (dancers.map(it => told(it)), checkpoint())
    dancers[0].send(class.switching(:follow))
    kill()
    start([])
    wait(1m)
    expect class.parts(dancers) == ["follow", "follow", "lead", "lead", "waiting"]
    expect told(dancers[3]) == ["You're now leading in Lindy Hop on March 5"]
      and heard[3].is_empty()
    expect [0, 1, 2, 4].all(at => told(dancers[at]) == heard[at])
    expect mails(since, "Gus").is_empty()

    (before, updates) = (class.rows(), dancers.map(it => updates_of(it)))
    dancers[0].send(class.switching(:follow))
    expect class.rows() == before
    expect dancers.map(it => updates_of(it)) == updates
  })
}

test "a switch that can't be made is refused in plain words, and changes nothing" {
  play(() => {
    class = posted(size: 4, max_imbalance: 0)
    (cy, di, eli) = (class.add("Cy", :lead), class.add("Di", :either), class.add("Eli", :either))
    expect class.parts([cy, di, eli]) == ["lead", "follow", "waiting"]
    before = class.rows()
    expect di.send(class.switching(:lead)) fails e and e.message == out_of_balance
    for call in [class.switching(:lead), class.switching(:follow)] {
      for dancer in [cy, eli] {
        expect dancer.send(call) fails e and e.message == not_flexible
      }

      expect signed_in("admin").send(call) fails e and e.message.contains("aren't signed up")
      expect class.tess.send(call) fails e and e.message == "You're teaching this class."
      expect anonymous().send(call) fails e and e.kind is :signed_out
    }

    expect class.rows() == before
  })
}

test "a dancer can cross in a class that's out of balance, until it's canceled or starts" {
  is_canceled = each(true, false)
  play(() => {
    class = posted(size: 4, max_imbalance: 0)
    (ann, bo) = (class.add("Ann", :follow), class.add("Bo", :follow))
    (cy, di) = (class.add("Cy", :lead), class.add("Di", :either))
    bo.send(class.withdrawing(bo))
    expect class.parts([ann, cy, di]) == ["follow", "lead", "lead"]
    di.send(class.switching(:follow))
    expect class.parts([ann, cy, di]) == ["follow", "lead", "follow"]

    before = class.rows()
    if is_canceled { class.tess.send(class.canceling()) } else { wait(120h) }
    expect di.send(class.switching(:lead)) fails e
      and e.message.contains(if is_canceled { "has been canceled" } else { "has already started" })
    expect class.rows() == before
  })
}

test "a switch never makes a class less even, though its imbalance limit has room" {
  play(() => {
    class = posted(size: 10, max_imbalance: 2)
    (ann, di) = (class.add("Ann", :follow), class.add("Di", :either))
    expect di.send(class.switching(:follow)) fails e
      and e.message == "The class would be less even, and no flexible dancer can trade with you."
    (cy, eli) = (class.add("Cy", :lead), class.add("Eli", :either))
    expect class.parts([ann, cy, di, eli]) == ["follow", "lead", "lead", "follow"]
    di.send(class.switching(:follow))
    expect class.parts([ann, cy, di, eli]) == ["follow", "lead", "follow", "lead"]
  })
}

test "in a course a switch is for one week, and a later sign-up can still change that part" {
  play(() => {
    course = posted_course(size: 10, max_imbalance: 1)
    (ann, _, di) = (course.add("Ann", :follow), course.add("Cy", :lead), course.add("Di", :either))
    di.send(course.week(2).switching(:follow))
    expect course.places(di) == "lead follow lead" and told(di).is_empty()
    expect ann.send(course.week(2).switching(:lead)) fails e
      and e.message == "March 12: {not_flexible}"

    course.add("Bo", :follow)
    expect course.places(di) == "lead lead lead"
    expect told(di) == ["You're now leading in Lindy Hop on March 12"]
  })
}

test "two leads ask to follow at once, and the second trades with whoever is then last" {
  play(() => {
    class = posted(size: 4, max_imbalance: 0)
    dancers = four_flexible(class)
    switching = class.switching(:follow)
    replies = simulate(only: [], () => tasks.map_index(2, i => dancers[2 * i].post_call(switching)))
    expect replies.all(reply => reply.status() == 200)

    // If Fay is first, she becomes the last flexible follow, so Di then trades with her.
    expect class.parts(dancers).join(" ") is "follow lead follow lead" | "follow follow lead lead"
  })
}

test "a dancer asks to trade just as the only one who could withdraws, and one is refused" {
  play(() => {
    class = posted(size: 2, max_imbalance: 0)
    dancers = [class.add("Di", :either), class.add("Eli", :either), class.add("Bo", :follow)]
    requests = [class.switching(:follow), class.withdrawing(dancers[1])]
    replies = simulate(only: [], () => tasks.map_index(2, i => dancers[i].post_call(requests[i])))
    if replies[0].status() == 200 {
      expect replies[1].contains("has just changed")
      expect class.parts(dancers) == ["follow", "lead", "waiting"]
    } else {
      expect replies[0].contains(out_of_balance) and replies[1].status() == 200
      expect class.parts([dancers[0], dancers[2]]) == ["lead", "follow"]
    }
  })
}

// ## On the page

const nobody_trades = "Nobody would trade parts with you."
const someone_trades = "Another flexible dancer would trade parts with you."

fn outcome_on(tab: BrowserTab) -> Text { tab.texts(css("#switch-outcome")).join(" ") }

fn has_no_switch(tab: BrowserTab) -> Bool {
  tab.is_visible("On the floor") and not tab.screen().contains(" instead")
}

test "the button says that nobody would trade, and then offers the way back" {
  play(() => {
    class = posted(size: 10, max_imbalance: 1)
    class.add("Ann", :follow)
    class.add("Cy", :lead)
    tab = class.add("Di", :either).open_tab(class.path())
    expect outcome_on(tab) == nobody_trades and not tab.is_visible("Lead instead")
    tab.click("Follow instead")
    expect lists(tab) == ["Cy", "Ann, You", ""] and tab.is_visible("You're in, following")
    expect outcome_on(tab) == nobody_trades and not tab.is_visible("Follow instead")
    tab.click("Lead instead")
    expect lists(tab) == ["Cy, You", "Ann", ""]
  })
}

test "the button says that someone would trade, and a tab that's out of date doesn't undo it" {
  play(() => {
    class = posted(size: 4, max_imbalance: 0)
    dancers = four_flexible(class) + [class.add("Bo", :follow)]
    (tab, stale) = (dancers[0].open_tab(class.path()), dancers[0].open_tab(class.path()))
    expect outcome_on(tab) == someone_trades
    stale.set_network(:late_request(5s))
    stale.click("Follow instead")
    tab.click("Follow instead")
    expect lists(tab) == ["Fay, Gus", "You, Eli", "Bo"]

    wait(40s)
    expect lists(stale) == ["Fay, Gus", "You, Eli", "Bo"] and stale.is_visible("Lead instead")
    expect told(dancers[3]) == ["You're now leading in Lindy Hop on March 5"]
  })
}

test "a press that arrives late goes by the list as it is then" {
  newcomer = each(Choice.either, :follow)
  play(() => {
    class = posted(size: 4, max_imbalance: 1)
    tab = class.add("Di", :either).open_tab(class.path())
    expect outcome_on(tab) == nobody_trades
    tab.set_network(:late_request(5s))
    tab.click("Follow instead")
    class.add("Eli", newcomer)
    wait(40s)
    if newcomer is :either {
      expect lists(tab) == ["Eli", "You", ""] and outcome_on(tab) == someone_trades
    } else {
      expect lists(tab) == ["You", "Eli", ""] and outcome_on(tab) == out_of_balance
    }
  })
}

test "a switch that can't be made is disabled, and leads and waiting dancers have no button" {
  play(() => {
    class = posted(size: 4, max_imbalance: 0)
    (cy, di, eli) = (class.add("Cy", :lead), class.add("Di", :either), class.add("Eli", :either))
    tab = di.open_tab(class.path())
    expect tab.is_disabled("Lead instead") and outcome_on(tab) == out_of_balance
    for other in [cy, eli, class.tess, signed_in("admin")] {
      expect has_no_switch(other.open_tab(class.path()))
    }
  })
}

test "the button goes when the class is canceled or starts" {
  is_canceled = each(true, false)
  play(() => {
    class = posted()
    di = class.add("Di", :either)
    expect not has_no_switch(di.open_tab(class.path()))
    if is_canceled { class.tess.send(class.canceling()) } else { wait(120h) }
    expect has_no_switch(di.open_tab(class.path())) and class.page_for(di).switch is none
  })
}

test "in a course, the button is on each week's page that has the dancer in" {
  play(() => {
    course = posted_course(size: 10, max_imbalance: 1)
    (_, _, di) = (course.add("Ann", :follow), course.add("Cy", :lead), course.add("Di", :either))
    tab = di.open_tab(course.week(2).path())
    tab.click("Follow instead")
    expect lists(tab) == ["Cy", "Ann, You", ""]
    tab.visit(course.path())
    expect tab.texts(css(".week .badge")) == ["In, leading", "In, following", "In, leading"]
    expect not tab.screen().contains(" instead")
    tab.visit(course.week(3).path())
    expect tab.is_visible("Follow instead") and outcome_on(tab) == nobody_trades
    course.miss(di, 3)
    tab.reload()
    expect has_no_switch(tab)
  })
}

// ## In place of withdrawing

const other_part = "Your place is for the other part."

test "a course points a flexible dancer to each week's switch, and she then changes and stays in" {
  play(() => {
    course = posted_course()
    dancers = ["Di", "Eli", "Fay", "Gus"].map(name => course.add(name, :either))
    (di, _, _) = (dancers[0], course.add("Ann", :follow), course.add("Cy", :lead))
    expect dancers[1].send(course.changing(dancers[1], :lead)) fails e
      and e.message == "March 5: {other_part} Press \"Lead instead\" on that week's page first."

    tab = di.open_tab(course.path())
    for at, date in ["March 5", "March 12", "March 19"] {
      refusal = "{date}: {other_part} Press \"Follow instead\" on that week's page first."
      tab.click("Change what you signed up as")
      expect tab.is_disabled("Change to follow") and tab.texts(css("#offer-follow")) == [refusal]
      expect di.send(course.changing(di, :follow)) fails e and e.message == refusal
      tab.visit(course.week(at + 1).path())
      tab.click("Follow instead")
      tab.visit(course.path())
    }

    tab.click("Change what you signed up as")
    tab.click("Change to follow")
    expect course.places(di) == "follow follow follow"
    expect tab.is_visible("You signed up as a follow.")
  })
}

test "a single class points a flexible dancer to the switch too" {
  play(() => {
    class = posted(size: 4, max_imbalance: 0)
    dancers = four_flexible(class) + [class.add("Ann", :follow), class.add("Cy", :lead)]
    expect dancers[0].send(class.changing(:follow)) fails e
      and e.message == "{other_part} Press \"Follow instead\" first."
    expect dancers[1].send(class.changing(:lead)) fails e
      and e.message == "{other_part} Press \"Lead instead\" first."
  })
}

test "a dancer who can't switch is told to leave the course, whatever they chose" {
  play(() => {
    course = posted_course()
    (ann, di) = (course.add("Ann", :follow), course.add("Di", :either))
    for (dancer, choice) in [(di, Choice.follow), (ann, Choice.lead)] {
      expect course.page_for(dancer).offers.first_where(it => it.choice == choice)?.refusal
        == "March 5: {other_part} Leave the course, and then sign up again."
    }
  })
}

// ## A dancer's own updates

test "a switch removes the update that gave the other part, and an old tab can still mark it read" {
  play(() => {
    class = posted(size: 4, max_imbalance: 1)
    (di, gus) = (class.add("Di", :either), class.add("Gus", :either))
    di.send(class.switching(:follow))
    (tab, stale) = (gus.open_tab(class.path()), gus.open_tab("/updates"))
    expect stale.texts(css(".updates .new a")) == ["You're now leading in Lindy Hop on March 5"]
    marking = Server.updates.mark_read(updates_of(gus)[0].id)
    stale.set_network(:late_request(5s))
    stale.click("Mark all as read")
    tab.click("Follow instead")
    expect class.parts([di, gus]) == ["lead", "follow"]
    expect told(gus).is_empty() and told(di) == ["You're now leading in Lindy Hop on March 5"]

    expect gus.send(marking) succeeds
    wait(40s)
    expect stale.texts(css("main p, [role=alert]")).filter(it => not it.is_blank())
      == ["You'll hear here if you get in, your part changes, or a class is moved or canceled."]
  })
}

test "a switch takes just its week out of an update, which stays new or read" {
  is_read = each(false, true)
  play(() => {
    course = posted_course(size: 10, max_imbalance: 1)
    (di, _, _) = (course.add("Di", :either), course.add("Cy", :lead), course.add("Ann", :follow))
    expect told(di) == ["You're now following in Lindy Hop on March 5, March 12 and March 19"]
    if is_read { di.send(Server.updates.mark_read(updates_of(di)[0].id)) }

    di.open_tab(course.week(2).path()).click("Lead instead")
    expect told(di) == ["You're now following in Lindy Hop on March 5 and March 19"]
    expect updates_of(di).map(it => it.is_new) == [not is_read]
  })
}

test "a switch that's refused, or asks for the part that they have, removes no update" {
  play(() => {
    class = posted(size: 4, max_imbalance: 1)
    (di, _) = (class.add("Di", :either), class.add("Cy", :lead))
    _ = class.tess.send(class.editing(Details { ..lindy_hop(4, 1), venue: "Town Hall" }))
    heard = updates_of(di)
    expect news_of(di) == [:moved, :part_changed(:follow)]
    expect di.send(class.switching(:lead)) fails e and e.message == out_of_balance
    di.send(class.switching(:follow))
    expect updates_of(di) == heard

    class.add("Ann", :follow)
    di.send(class.switching(:lead))
    expect updates_of(di) == heard[..1]
  })
}
