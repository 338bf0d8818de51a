import test_tabs { css }
import server/scenarios { TestClient }
import ./dance_class { Details }
import ./fixtures { lindy_hop, march }
import ./main { play }
import ./places { Trade }
import ./studio { posted }

with scenarios

pub fn news_of(dancer: TestClient) -> List<News> {
  dancer.send(Server.updates.list()).map(it => it.news)
}

test "a dancer hears what others' actions did to them, newest first" with test_tabs {
  play(() => {
    class = posted(max_imbalance: 0)
    ann = class.add("Ann", :either)
    for name in ["Bo", "Cy", "Di"] {
      class.add(name, if name == "Bo" { :follow } else { :lead })
    }

    _ = class.tess.send(class.editing(Details { ..lindy_hop(), venue: "Town Hall" }))
    class.tess.send(class.canceling())

    tab = ann.open_tab("/updates")
    expect tab.texts(css(".updates a")) == [
      "Lindy Hop has been canceled",
      "Lindy Hop has a new time or place",
      "You're now following in Lindy Hop",
      "You're in Lindy Hop, leading",
    ]
    expect tab.texts(css("nav .badge")) == ["4"]
    tab.click("Mark all as read")
    expect tab.count(css(".badge")) == 0
  })
}

test "nobody hears of their own action, or of one that leaves them as they were" {
  play(() => {
    class = posted()
    (ann, bo, cy) = (class.add("Ann", :lead), class.add("Bo", :lead), class.add("Cy", :lead))
    _ = class.tess.send(class.editing(Details { ..lindy_hop(), about: "Bring water." }))
    class.tess.send(class.removing_first())
    cy.send(class.changing(:either, Trade { before: 1 }))
    expect news_of(ann) == [:removed]
      and news_of(bo) == [:admitted(:lead)]
      and news_of(cy).is_empty()
  })
}

test "an update that comes after the screen was drawn stays new, and only the latest 50 are kept" {
  play(() => {
    class = posted()
    ann = class.add("Ann", :lead)
    for room in 1..=50 {
      _ = class.tess.send(class.editing(Details { ..lindy_hop(), venue: "Room {room}" }))
    }

    marking = Server.updates.mark_read(ann.send(Server.updates.list())[0].id)
    class.tess.send(class.canceling())
    expect class.tess.send(marking) fails e and e.kind is :not_found
    ann.send(marking)
    listed = ann.send(Server.updates.list())
    expect listed.size == 50 and listed.filter(it => it.is_new).map(it => it.news) == [:canceled]
  })
}

test "sixty changes of part don't push out the news of a move" {
  play(() => {
    class = posted(size: 10, max_imbalance: 2)
    (di, bo) = (class.add("Di", :either), class.add("Bo", :lead))
    _ = class.tess.send(class.editing(Details { ..lindy_hop(10, 2), day: march(6) }))
    for turn in 1..=60 {
      bo.send(class.withdrawing(bo))
      bo.send(class.signing_up(if turn % 2 == 1 { :follow } else { :lead }))
    }

    expect news_of(di) == [:part_changed(:follow), :moved]
  })
}
