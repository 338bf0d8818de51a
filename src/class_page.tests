import test_tabs { css, open_tab }
import server/scenarios { becomes_true, wait }
import ../share/parts { Part }
import ./account { join_by_form, joined }
import ./class_summary { Numbers }
import ./dance_class { Status }
import ./fixtures { lindy_hop }
import ./main { play }
import ./places { PlacesInLine }
import ./studio { crowd_with_follows, lists, posted }

with scenarios, test_tabs

test "a dancer signs up and sees who else is there, until they withdraw" {
  play(() => {
    class = posted()
    for name in ["Ann", "Bo", "Cy", "Di"] { class.add(name, :lead) }
    tab = joined("Ed").open_tab("/")
    tab.click("Lindy Hop")
    expect lists(tab) == ["A lead", "", "A lead, A lead, A lead"]

    tab.click("Sign up as either")
    expect tab.is_visible("You're in, following") and tab.is_visible("3 of 6 places taken")
    expect lists(tab) == ["Ann, Bo", "You", "Cy, Di"]
    expect tab.texts(css("#floor h3")) == ["2 leads", "1 follow"]
    expect tab.texts(css("#floor .gap")) == ["No follow"]
    expect tab.is_visible("One part can be up to 1 ahead of the other.")
    expect tab.texts(css("#waiting .badge")) == ["1st lead in line", "2nd lead in line"]

    tab.click("Withdraw")
    tab.click("Stay")
    expect tab.is_visible("You're in, following")
    tab.click("Withdraw")
    tab.click("Yes, withdraw")
    expect lists(tab) == ["A lead, A lead", "", "A lead, A lead"]
    expect tab.texts(css("#floor .alert")) == [
      "This class is 1 follow short of the balance that its teacher asked for. Everyone keeps their place, but new leads wait.",
    ]
  })
}

test "a lead who would get in isn't told that new leads wait" {
  play(() => {
    class = posted(max_imbalance: 0)
    class.add("Ann", :either)
    bo = class.add("Bo", :follow)
    bo.send(class.withdrawing(bo))
    tab = joined("Cy").open_tab(class.path())
    expect tab.texts(css("#offer-lead")) == ["You'd be in, leading."]
    expect tab.texts(css("#floor .alert")) == [
      "This class is 1 follow short of the balance that its teacher asked for. Everyone keeps their place.",
    ]
  })
}

// The teacher lowers her limit once these dancers are in, which leaves most of the classes over it.
test "all that the floor tells a newcomer about signing up comes true" {
  dancers: [Choice] = each(
    [:lead],
    [:either],
    [:lead, :follow],
    [:follow, :follow],
    [:lead, :lead, :either],
    [:follow, :either, :either],
  )
  status = each(Status.open, :started, :canceled)
  play(() => {
    class = posted(max_imbalance: 6)
    for at, choice in dancers { class.add("Dancer{at}", choice) }
    _ = class.tess.send(class.editing(lindy_hop(max_imbalance: 0)))
    (cy, signing_up) = (joined("Cy"), [class.signing_up(:lead), class.signing_up(:follow)])
    if status is :canceled { class.tess.send(class.canceling()) }
    if status is :started { wait(120h) }
    floor = copy cy.open_tab(class.path()).texts(css("#floor"))[0]

    Numbers { leads, follows, .. } = class.page_for(cy).summary.numbers
    larger: Part = if follows.dancers > leads.dancers { :follow } else { :lead }
    _ = cy.post_call(signing_up[Int(larger)])
    after = class.page_for(cy)
    waits = after.summary.mine is some(Standing { part: none, .. })
    expect floor.contains("new {larger.name}s wait") == (waits and leads.dancers != follows.dancers)
    expect floor.contains("You'll see names") == (after.entries[0].name is not none)
  })
}

test "each button says what it would lead to" {
  play(() => {
    class = posted()
    for name in ["Ann", "Bo", "Cy"] { class.add(name, :follow) }
    expect joined("Di").open_tab(class.path()).texts(css(".offer > span")) == [
      "You'd be in, leading, and bring 1 dancer off the waiting list.",
      "You'd wait, as the 3rd follow in line.",
      "You'd be in, leading, and bring 1 dancer off the waiting list.",
    ]
  })
}

test "no button offers a place in a line that's full" {
  play(() => {
    class = posted(size: 2, max_imbalance: 0)
    for number in 1..=50 { class.add("Lead{number}", :lead) }
    class.add("Ann", :follow)
    (bo, cy) = (class.add("Bo", :follow), joined("Cy"))
    (dancer, button) = each((bo, "Change to lead"), (cy, "Sign up as lead"))
    tab = dancer.open_tab(class.path())
    if button == "Change to lead" { tab.click("Change what you signed up as") }
    expect tab.texts(css("#offer-lead")) == ["You'd wait, as the 50th lead in line."]
    expect not tab.is_disabled(button)

    class.add("Di", :lead)
    wait(15s)
    expect tab.texts(css("#offer-lead")) == ["The waiting list for that part is full."]
    expect tab.is_disabled(button)
    expect bo.send(class.changing(:lead, PlacesInLine { before: 1, after: 51 })) fails e
      and e.message.contains("is full")
  })
}

test "waiting dancers see what would let them in, and it does" {
  play(() => {
    class = posted()
    leads = ["Ann", "Bo", "Cy", "Di", "Ed"].map(name => class.add(name, :lead))
    cy = leads[2].open_tab(class.path())
    expect cy.texts(css(".standing p")) == ["You need 2 follows or flexible dancers to sign up."]
    expect cy.texts(css("#waiting small")) == [
      "Needs a follow or a flexible dancer to sign up",
      "Needs 2 follows or flexible dancers to sign up",
      "Needs others to withdraw first",
      "Needs others to withdraw first",
    ]

    class.add("Flo", :follow)
    class.add("Gus", :either)
    expect becomes_true(15s, () => cy.is_visible("You're in, leading"))
    class.add("Hal", :follow)
    expect leads[3].open_tab(class.path()).texts(css(".standing p")) == [
      "There isn't room for a new sign-up to let you in. You need a lead to give up their place.",
    ]
  })
}

test "a dancer whom no sign-ups would let in is told that the free places would fill first" {
  (size, expected) = each(
    (10, "The 3 free places would fill before your turn. You need others to withdraw first."),
    (8, "The free place would fill before your turn. You need others to withdraw first."),
  )
  play(() => {
    class = posted(size)
    tab = crowd_with_follows(class).open_tab(class.path())
    expect tab.is_visible("7 of {size} places taken")
    expect tab.texts(css(".standing p")) == [expected]
  })
}

test "a lead who offers to dance either brings two others in" {
  play(() => {
    class = posted(max_imbalance: 0)
    ann = class.add("Ann", :lead)
    class.add("Bo", :follow)
    for name in ["Cy", "Di", "Ed"] { class.add(name, :lead) }
    tab = ann.open_tab(class.path())
    expect tab.texts(css(".offer > span"))
      == ["You'd be in, following, and bring 2 dancers off the waiting list."]
    tab.click("Change to either")
    expect lists(tab) == ["Cy, Di", "You, Bo", "Ed"]
  })
}

test "a dancer who was told that they'd be first in another line isn't moved to fourth" {
  play(() => {
    class = posted(size: 2)
    class.add("Ann", :lead)
    class.add("Bo", :follow)
    tab = class.add("Cy", :lead).open_tab(class.path())
    tab.click("Change what you signed up as")
    expect tab.texts(css("#offer-follow")) == ["You'd wait, as the 1st follow in line."]
    tab.set_network(:late_request(5s))
    tab.click("Change to follow")
    for name in ["Di", "Ed", "Flo"] { class.add(name, :follow) }
    wait(40s)
    expect tab.texts(css(".standing h2")) == ["You're the 1st lead in line"]
    expect tab.screen().contains("The list has just changed.")
  })
}

test "each part's line is counted by itself" {
  play(() => {
    class = posted(size: 2)
    for name in ["Ann", "Bo"] { class.add(name, :lead) }
    for name in ["Cy", "Di", "Ed"] { class.add(name, :follow) }
    expect class.add("Flo", :lead).open_tab(class.path()).texts(css("#waiting .badge"))
      == ["1st lead in line", "1st follow in line", "2nd follow in line", "2nd lead in line"]
  })
}

test "each screen follows what the others do" {
  play(() => {
    class = posted(max_imbalance: 0)
    tess = class.tess.open_tab(class.path())
    expect tess.is_visible("Nobody is in yet.") and not tess.is_visible("Sign up as lead")
    ann = class.add("Ann", :either).open_tab(class.path())
    expect ann.is_visible("You're the 1st flexible dancer in line")
    expect ann.is_visible("You need anyone to sign up.")
    class.add("Bo", :lead)
    expect becomes_true(15s, () => ann.is_visible("You're in, following"))
    expect becomes_true(15s, () => lists(tess) == ["Bo", "Ann", ""])
  })
}

test "a dancer is signed up once, whatever the network does" {
  play(() => {
    class = posted()
    tab = joined("Ann").open_tab(class.path())
    tab.set_network(each(:lost_request(1), :lost_reply(1), :repeat(5s)))
    tab.click("Sign up as follow")
    wait(45s)
    expect lists(tab) == ["", "You", ""] and not tab.screen().contains("already")
  })
}

test "a class that has started shows its list, and offers no changes" {
  play(() => {
    class = posted()
    ann = class.add("Ann", :lead)
    class.add("Bo", :lead)
    wait(120h)
    tab = ann.open_tab(class.path())
    expect tab.is_visible("This class has started, so its list is closed.")
    expect lists(tab) == ["You", "", "Bo"] and not tab.is_visible("Withdraw")
    expect not tab.screen().contains("Needs")
  })
}

test "a wrong address is explained" {
  play(() => {
    expect joined("Ann").open_tab("/classes/waltz").is_visible("There's no such class.")
  })
}

test "a friend who is sent a class's link joins, and lands on that class" {
  play(() => {
    class = posted()
    ann = class.add("Ann", :lead).open_tab(class.path())
    ann.click("Copy link")
    expect ann.is_visible("The link has been copied.")
    expect ann.copied() is some(link) and link.starts_with("http") and link.ends_with(class.path())
    friend = open_tab(class.path(), browser: "phone")
    join_by_form(friend, "Bo")
    expect friend.is_visible("Sign up as follow")
  })
}
