// What disabling an account does to the classes that it has signed up for.
import server/scenarios
import ./account { signed_in }
import ./main { play }
import ./people { id_of }
import ./register
import ./studio { Posted, posted }
import ./updates { news_of }

with scenarios

fn names_on(class: Posted) -> List<Text> {
  signed_in("admin").send(Server.register.show(class.id)).rows.map(it => copy it.name)
}

test "a disabled dancer isn't given a place, and starts afresh once she's enabled" {
  play(() => {
    (class, admin) = (posted(size: 4, max_imbalance: 0), signed_in("admin"))
    class.add("Ann", :follow)
    bo = class.add("Bo", :follow)
    admin.send(Server.people.set_disabled(id_of(admin, "Ann"), true))
    cy = class.add("Cy", :lead)
    expect class.parts([bo, cy]) == ["follow", "lead"]
    expect names_on(class) == ["Bo", "Cy"]

    admin.send(Server.people.set_disabled(id_of(admin, "Ann"), false))
    ann = signed_in("Ann")
    expect names_on(class) == ["Bo", "Cy"] and news_of(ann) == [:removed]
    ann.send(class.signing_up(:follow))
    expect class.page_for(ann).entries.map(it => it.place_in_line) == [none, none, some(1)]
  })
}
