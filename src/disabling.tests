// What disabling an account does to the classes that it has signed up for.
import calls { Seen }
import tasks
import test_tabs { css }
import server/scenarios { TestClient, checkpoint, wait }
import ../share/parts { Choice }
import ./account { joined, signed_in }
import ./dance_class { Details, Status }
import ./fixtures { lindy_hop, march, sample_class }
import ./inbox { mail_outage, mails, news_of }
import ./main { play }
import ./people { id_of }
import ./register
import ./studio { Posted, posted, posted_by, teacher }
import ./places
import ./timetable

with scenarios

test "a disabled dancer isn't given a place, and starts afresh once she's enabled" {
  play(() => {
    (class, admin) = (posted(size: 4, max_imbalance: 0), signed_in("admin"))
    class.add("Ann", :follow)
    bo = class.add("Bo", :follow)
    admin.send(Server.people.set_disabled(id_of(admin, "Ann"), true))
    cy = class.add("Cy", :lead)
    expect class.parts([bo, cy]) == ["follow", "lead"]
    expect class.names() == ["Bo", "Cy"]

    admin.send(Server.people.set_disabled(id_of(admin, "Ann"), false))
    ann = signed_in("Ann")
    expect class.names() == ["Bo", "Cy"] and news_of(ann) == [:removed]
    ann.send(class.signing_up(:follow))
    expect class.page_for(ann).entries.map(it => it.place_in_line) == [none, none, some(1)]
  })
}

test "a disabled dancer's place goes to the next in line or stays empty, unless class has started"
    with test_tabs {
  play(() => {
    (first, admin) = (posted(size: 2, max_imbalance: 0), signed_in("admin"))
    second = posted_by(first.tess, lindy_hop(size: 4, max_imbalance: 0))
    third = posted_by(first.tess, Details { ..lindy_hop(max_imbalance: 0), day: march(2) })
    ann = joined("Ann")
    for class in [first, second, third] { ann.send(class.signing_up(:follow)) }
    (cy, bo, di) = (first.add("Cy", :lead), first.add("Bo", :follow), second.add("Di", :lead))
    third.add("Ed", :lead)
    wait(48h)
    since = checkpoint()
    admin.send(Server.people.set_disabled(id_of(admin, "Ann"), true))
    wait(1m)

    expect first.parts([cy, bo]) == ["lead", "follow"] and news_of(bo) == [:admitted(:follow)]
    expect second.parts([di]) == ["lead"]
    expect di.open_tab(second.path()).texts(css("#floor .alert"))[0].contains("is 1 follow short")
    expect third.names() == ["Ann", "Ed"]
    expect ["Ann", "Bo", "Cy", "Di"].map(name => mails(since, name).size) == [0, 1, 0, 0]
  })
}

test "a disabled dancer gets no email, even if she's enabled before it could have gone" {
  play(() => {
    (class, admin) = (posted(), signed_in("admin"))
    for name in ["Ann", "Bo"] { class.add(name, :lead) }
    since = mail_outage(() => {
      for is_disabled in [true, false] {
        admin.send(Server.people.set_disabled(id_of(admin, "Ann"), is_disabled))
      }
    })

    expect mails(since, "Ann").size == 0 and mails(since, "Bo").size == 1
  })
}

test "People says that a place isn't given back, and asks before it disables anyone"
    with test_tabs {
  play(() => {
    class = posted()
    (ann, tab) = (class.add("Ann", :lead), signed_in("admin").open_tab("/people"))
    tab.click("Change ann@example.com")
    tab.click("Disable")
    expect tab.is_visible("Disable Ann's account?")
    expect tab.screen().contains("Enabling the account gives no place back.")
    tab.click("Cancel")
    expect class.parts([ann]) == ["lead"]

    tab.click("Change ann@example.com")
    tab.click("Disable")
    tab.click("Yes, disable")
    expect tab.is_visible("Disabled") and class.names().is_empty()
    tab.click("Change ann@example.com")
    tab.click("Enable")
    expect not tab.is_visible("Disabled") and class.names().is_empty()
  })
}

test "a disabled teacher's own class stays as it is" {
  play(() => {
    (class, admin) = (posted(), signed_in("admin"))
    ann = class.add("Ann", :lead)
    before = class.page_for(ann)
    admin.send(Server.people.set_disabled(id_of(admin, "Tess"), true))
    expect class.page_for(ann) == before and news_of(ann).is_empty()
  })
}

test "a dancer in more classes than updates are kept is taken off them all" {
  play(() => {
    (tess, admin, ann, bo) = (teacher(), signed_in("admin"), joined("Ann"), joined("Bo"))
    schedule = Seen.of(sample_class().schedule())
    for _ in 0..51 {
      class = posted_by(tess)
      for dancer in [ann, bo] {
        dancer.send(Server.places.sign_up(class.id, schedule, :lead))
      }
    }

    admin.send(Server.people.set_disabled(id_of(admin, "Ann"), true))
    expect bo.send(Server.timetable.upcoming()).count(it => it.mine?.part == some(:lead)) == 51
    expect news_of(bo).size == 50
  })
}

test "a dancer who signs up just as she's disabled isn't left on the list" {
  play(() => {
    class = posted()
    callers = [joined("Ann"), signed_in("admin"), joined("Bo")]
    disabling = Server.people.set_disabled(id_of(class.tess, "Ann"), true)
    requests = [class.signing_up(:lead), disabling, class.signing_up(:lead)]
    replies = simulate(only: [], () => tasks.map_index(3, i => callers[i].post_call(requests[i])))
    expect replies.map(it => it.status()) is [200 | 401, 200, 200]
    expect class.names() == ["Bo"] and class.parts(callers[2..]) == ["lead"]
  })
}

type Couples = Int where 1 <= it <= 2
type Slack = Int where 0 <= it <= 1
type Who = Int where 0 <= it <= 3

data Plan { status: Status, couples: Couples, slack: Slack, choices: [Choice; 4] }

// A class that's meant to have started will have by Wednesday.
fn Plan.post(self, tess: TestClient, dancers: [TestClient]) -> Posted {
  day = march(if @status is :started { 2 } else { 5 })
  class = posted_by(tess, Details { ..lindy_hop(@couples * 2, @slack), day })
  for at, choice in @choices { dancers[at].send(class.signing_up(choice)) }
  if @status is :canceled { tess.send(class.canceling()) }
  class
}

// Each class has a twin, from which Tess removes the dancer by hand if it's still open.
test "disabling a dancer does to each of their classes just what a removal would" (
  plans: [Plan; 3],
  who: Who,
) {
  set_time_limit(120s)
  play(() => {
    (tess, dancers) = (teacher(), [joined("Ann"), joined("Bo"), teacher("Cy"), joined("Di")])
    twins = plans.map(plan => (plan.post(tess, dancers), plan.post(tess, dancers)))
    leaver_id = id_of(tess, ["Ann", "Bo", "Cy", "Di"][who])
    wait(48h)
    for (_, twin) in twins {
      shown = tess.send(Server.register.show(twin.id))
      is_in = shown.rows[who].standing.part is not none
      if shown.is_open {
        tess.send(Server.register.remove(twin.id, leaver_id, Seen.of(is_in)))
      }
    }

    expected = twins.map(((_, twin)) => tess.send(Server.register.show(twin.id)))
    signed_in("admin").send(Server.people.set_disabled(leaver_id, true))
    expect twins.map(((class, _)) => tess.send(Server.register.show(class.id))) == expected
    expect twins.map(((_, twin)) => tess.send(Server.register.show(twin.id))) == expected
  })
}
