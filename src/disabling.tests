// What disabling an account does to the classes that it has signed up for.
import calls { Seen }
import server/scenarios { TestClient, wait }
import ../share/parts { Choice }
import ./account { joined, signed_in }
import ./dance_class { Details, Status }
import ./fixtures { lindy_hop, march }
import ./main { play }
import ./people { id_of }
import ./register
import ./studio { Posted, posted, posted_by, teacher }
import ./updates { news_of }

with scenarios

fn names_on(class: Posted) -> List<Text> {
  signed_in("admin").send(Server.register.show(class.id)).rows.map(it => copy it.name)
}

test "a disabled dancer isn't given a place, and starts afresh once she's enabled" {
  play(() => {
    (class, admin) = (posted(size: 4, max_imbalance: 0), signed_in("admin"))
    class.add("Ann", :follow)
    bo = class.add("Bo", :follow)
    admin.send(Server.people.set_disabled(id_of(admin, "Ann"), true))
    cy = class.add("Cy", :lead)
    expect class.parts([bo, cy]) == ["follow", "lead"]
    expect names_on(class) == ["Bo", "Cy"]

    admin.send(Server.people.set_disabled(id_of(admin, "Ann"), false))
    ann = signed_in("Ann")
    expect names_on(class) == ["Bo", "Cy"] and news_of(ann) == [:removed]
    ann.send(class.signing_up(:follow))
    expect class.page_for(ann).entries.map(it => it.place_in_line) == [none, none, some(1)]
  })
}

type Couples = Int where 1 <= it <= 2
type Slack = Int where 0 <= it <= 1
type Who = Int where 0 <= it <= 3

data Plan { status: Status, couples: Couples, slack: Slack, choices: [Choice; 4] }

// A class that's meant to have started will have by Wednesday.
fn Plan.post(self, tess: TestClient, dancers: [TestClient]) -> Posted {
  day = march(if @status is :started { 2 } else { 5 })
  class = posted_by(tess, Details { ..lindy_hop(@couples * 2, @slack), day })
  for at, choice in @choices { dancers[at].send(class.signing_up(choice)) }
  if @status is :canceled { tess.send(class.canceling()) }
  class
}

// Each class has a twin, from which Tess removes the dancer by hand if it's still open.
test "disabling a dancer does to each of their classes just what a removal would" (
  plans: [Plan; 3],
  who: Who,
) {
  set_time_limit(120s)
  play(() => {
    (tess, dancers) = (teacher(), [joined("Ann"), joined("Bo"), teacher("Cy"), joined("Di")])
    twins = plans.map(plan => (plan.post(tess, dancers), plan.post(tess, dancers)))
    leaver_id = id_of(tess, ["Ann", "Bo", "Cy", "Di"][who])
    wait(48h)
    for (_, twin) in twins {
      shown = tess.send(Server.register.show(twin.id))
      is_in = shown.rows[who].standing.part is not none
      if shown.is_open {
        tess.send(Server.register.remove(twin.id, leaver_id, Seen.of(is_in)))
      }
    }

    expected = twins.map(((_, twin)) => tess.send(Server.register.show(twin.id)))
    signed_in("admin").send(Server.people.set_disabled(leaver_id, true))
    expect twins.map(((class, _)) => tess.send(Server.register.show(class.id))) == expected
    expect twins.map(((_, twin)) => tess.send(Server.register.show(twin.id))) == expected
  })
}
