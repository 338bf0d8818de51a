import test_tabs { css }
import server/scenarios { wait }
import ./main { play }
import ./studio { crowd_with_follows, posted, teacher }

with scenarios

test "the teacher sees everyone, and a place that she frees goes to the next in line"
    with test_tabs {
  play(() => {
    class = posted(size: 2)
    for name in ["Zoe", "Cy", "Bo"] { class.add(name, :lead) }
    class.add("Di", :either)
    tab = class.tess.open_tab(class.path())
    tab.click("Class register")
    expect tab.texts(css("tbody tr:last-child > *"))[..5]
      == ["Di", "di@example.com", "Either", "In, following", "4"]

    tab.click("Remove Zoe")
    tab.click("Yes, remove")
    expect tab.texts(css("tbody tr > :first-child")) == ["Cy", "Bo", "Di"]
    expect tab.texts(css("tbody .badge")) == ["In, leading", "Waiting", "In, following"]
  })
}

test "the register gives the class's date and totals" with test_tabs {
  play(() => {
    class = posted(size: 10)
    crowd_with_follows(class)
    tab = class.tess.open_tab("{class.path()}/register")
    expect tab.texts(css("hgroup p")) == ["Lindy Hop", "Mar 5, 2027 at 7:30 PM"]
    expect tab.texts(css("#totals")) == ["3 leads, 4 follows, 3 waiting"]
  })
}

test "a removal is refused if it's someone else's class, the place has changed or it's too late" {
  play(() => {
    class = posted(max_imbalance: 0)
    ann = class.add("Ann", :lead)
    ann_id = class.rows()[0].dancer_id
    removing = Server.register.remove(class.id, ann_id, Seen.of(true))
    for other in [class.add("Bo", :follow), teacher("Uma")] {
      expect other.send(Server.register.show(class.id)) fails e and e.kind is :forbidden
      expect other.send(removing) fails e and e.kind is :forbidden
    }

    expect class.tess.send(Server.register.remove(class.id, ann_id, Seen.of(false))) fails e
      and e.message.contains("just changed")
    expect class.parts([ann]) == ["lead"]
    wait(120h)
    expect class.tess.send(removing) fails e and e.message.contains("already started")
  })
}
