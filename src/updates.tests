import test_tabs { css }
import server/scenarios { wait }
import ../share/news { News }
import ./account { joined }
import ./dance_class { Details }
import ./fixtures { lindy_hop, march }
import ./inbox { news_of, told, updates_of }
import ./main { play }
import ./places { PlacesInLine }
import ./studio { posted, posted_by }

with scenarios

test "a dancer hears what others' actions did to them, newest first" with test_tabs {
  play(() => {
    class = posted(max_imbalance: 0)
    ann = class.add("Ann", :either)
    for name in ["Bo", "Cy", "Di"] {
      class.add(name, if name == "Bo" { :follow } else { :lead })
    }

    _ = class.tess.send(class.editing(Details { ..lindy_hop(), venue: "Town Hall" }))
    class.tess.send(class.canceling())

    tab = ann.open_tab("/updates")
    expect tab.texts(css(".updates a")) == [
      "Lindy Hop is canceled on March 5",
      "Lindy Hop has a new time or place on March 5",
      "You're now following in Lindy Hop on March 5",
      "You're in Lindy Hop on March 5, leading",
    ]
    expect tab.attribute(css(".updates li:first-child a"), "href") == class.path()
    expect tab.texts(css("nav .badge")) == ["4"]
    tab.click("Mark all as read")
    expect tab.count(css(".badge")) == 0
  })
}

test "nobody hears of their own action, or of one that leaves them as they were" {
  play(() => {
    class = posted()
    (ann, bo, cy) = (class.add("Ann", :lead), class.add("Bo", :lead), class.add("Cy", :lead))
    _ = class.tess.send(class.editing(Details { ..lindy_hop(), about: "Bring water." }))
    class.tess.send(class.removing_first())
    cy.send(class.changing(:either, PlacesInLine { before: 1 }))
    expect news_of(ann) == [:removed]
      and news_of(bo) == [:admitted(:lead)]
      and news_of(cy).is_empty()
  })
}

test "an update keeps the title that the class had then" {
  play(() => {
    class = posted(size: 2, max_imbalance: 0)
    (ann, _, _) = (class.add("Ann", :follow), class.add("Cy", :lead), class.add("Bo", :follow))
    _ = class.tess.send(class.editing(Details { ..lindy_hop(2, 0), title: "Salsa" }))
    class.tess.send(class.canceling())
    expect told(ann)
      == ["Salsa is canceled on March 5", "You're in Lindy Hop on March 5, following"]
  })
}

test "a change of part stays among a dancer's updates when she withdraws and signs up again" {
  play(() => {
    class = posted(size: 4)
    (di, cy) = (class.add("Di", :either), class.add("Cy", :lead))
    expect told(di) == ["You're now following in Lindy Hop on March 5"]
    for dancer in [di, cy] { dancer.send(class.withdrawing(dancer)) }
    di.send(class.signing_up(:lead))
    expect class.parts([di]) == ["lead"]
    expect told(di) == ["You're now following in Lindy Hop on March 5"]
  })
}

test "an update that comes after the screen was drawn stays new, and only the latest 50 are kept" {
  play(() => {
    class = posted()
    ann = class.add("Ann", :lead)
    for room in 1..=50 {
      _ = class.tess.send(class.editing(Details { ..lindy_hop(), venue: "Room {room}" }))
    }

    marking = Server.updates.mark_read(updates_of(ann)[0].id)
    class.tess.send(class.canceling())
    class.tess.send(marking)
    expect updates_of(ann).all(it => it.is_new)
    ann.send(marking)
    listed = updates_of(ann)
    expect listed.size == 50
      and listed.filter(it => it.is_new).map(it => it.report.first_news()) == [:canceled]
  })
}

test "an id that's later than all of a dancer's updates can't mark a future one as read" {
  play(() => {
    class = posted()
    ann = class.add("Ann", :lead)
    _ = class.tess.send(class.editing(Details { ..lindy_hop(), venue: "Town Hall" }))
    ann.send(Server.updates.mark_read("zzz"))
    class.tess.send(class.canceling())
    expect updates_of(ann).map(it => it.is_new) == [true, false]
  })
}

test "sixty changes of part don't push out the news of a move" {
  play(() => {
    class = posted(size: 10, max_imbalance: 2)
    (di, bo) = (class.add("Di", :either), class.add("Bo", :lead))
    _ = class.tess.send(class.editing(Details { ..lindy_hop(10, 2), day: march(6) }))
    for _ in 0..60 { class.rejoin_in_other_part(bo) }
    expect news_of(di) == [:part_changed(:follow), :moved]
  })
}

test "updates can be marked as read just as the newest is replaced, and its replacement stays new"
    with test_tabs {
  play(() => {
    class = posted(max_imbalance: 2)
    di = class.add("Di", :either)
    _ = class.tess.send(class.editing(Details { ..lindy_hop(6, 2), day: march(6) }))
    bo = class.add("Bo", :lead)
    tab = di.open_tab("/updates")
    tab.set_network(:late_request(5s))
    tab.click("Mark all as read")
    class.rejoin_in_other_part(bo)
    wait(40s)
    expect tab.texts(css(".updates a")) == [
      "You're now leading in Lindy Hop on March 6",
      "Lindy Hop has a new time or place on March 6 (instead of March 5)",
    ]
    expect tab.texts(css(".updates .new a")) == ["You're now leading in Lindy Hop on March 6"]
  })
}

type Which = Int where 0 <= it <= 1

// Bo rejoins one of two classes in the other part, Di switches hers, or Tess moves it. Di draws her
// screen, or presses its button.
type Step = rejoin(Which) | switch(Which) | move(Which) | draw | mark_read
type Steps = List<Step> where it.size <= 12

data Expected { class_id: Text, news: News, is_new: Bool = true, was_shown: Bool = false }

fn expect_first(edit model: List<Expected>, class_id: Str, news: News) {
  if news is :part_changed(_) { expect_no_part_change(edit model, class_id) }
  model.insert(0, Expected { class_id, news })
  model.truncate(50)
}

fn expect_no_part_change(edit model: List<Expected>, class_id: Str) {
  model.retain(it => it.class_id != class_id or it.news is not :part_changed(_))
}

test "a dancer's updates, and which of them are new, agree with a plain list" (
  is_nearly_full: Bool,
  before: Steps,
  after: [Step; 3],
) {
  set_time_limit(120s)
  play(() => {
    (first, di, bo) = (posted(max_imbalance: 2), joined("Di"), joined("Bo"))
    classes = [posted_by(first.tess, lindy_hop(max_imbalance: 2)), first]
    for class in classes {
      bo.send(class.signing_up(:lead))
      di.send(class.signing_up(:either))
    }

    var model = List<Expected>(), newest_shown: Text? = none
    filling = List.filled(if is_nearly_full { 48 } else { 0 }, Step.move(0))
    for number, step in filling + before + [:rejoin(0), :draw] + after[..] + [:mark_read] {
      match step {
        :rejoin(which) => {
          class = classes[which]
          given_up = class.rejoin_in_other_part(bo)
          expect_first(edit model, class.id, :part_changed(given_up))
        }
        :switch(which) => {
          class = classes[which]
          class.rejoin_in_other_part(bo, meanwhile: given_up => di.send(class.switching(given_up)))
          expect_no_part_change(edit model, class.id)
        }
        :move(which) => {
          class = classes[which]
          _ = class.tess.send(class.editing(Details { ..lindy_hop(6, 2), venue: "Room {number}" }))
          expect_first(edit model, class.id, :moved)
        }
        :draw => {
          newest_shown = updates_of(di).first()?.id
          for edit update in model { update.was_shown = true }
        }
        :mark_read => if newest_shown is some(id) {
          di.send(Server.updates.mark_read(id))
          for edit update in model { update.is_new = not update.was_shown }
        }
      }

      expect updates_of(di).map(it => (it.topic, it.report.first_news(), it.is_new))
        == model.map(it => (Topic.class(it.class_id), it.news, it.is_new))
    }
  })
}
