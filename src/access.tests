import calls { Seen }
import server/access_test { Customer }
import server/request_search
import server/scenarios { TestClient, anonymous }
import server/two_worlds
import ./account { joined, signed_in }
import ./dance_class { Details }
import ./fixtures { lindy_hop }
import ./main { play }
import ./people { invited }
import ./places
import ./signup { Standing }
import ./studio { Posted, posted, teacher }
import ./teaching

// This fails if a user can see or change what's another's, or use what's only for staff. It finds
// each export by itself. What the app is meant to share is listed here.
test "each route keeps users apart" with scenarios {
  set_time_limit(5m)
  access_test.run(play, set_up_users, [
    :shared("/_calls/account/join"),
    :shared("/_calls/reset/*"),
    // Every dancer may see every class and sign up for it, which can move others on its list.
    :shared_reply("/_calls/timetable/upcoming"),
    :shared("/_calls/class_page/show"),
    :shared("/_calls/places/*"),
  ])
}

// The test above lets a `:shared` route send anything. This one plays a scene twice, changing only
// a secret, and fails if any route then sends an outsider something different.
test "only teachers and admins can tell what a dancer's email address is" with scenarios {
  set_time_limit(5m)
  two_worlds.run(play, worlds => {
    (admin, (bo, _), class) = (signed_in("admin"), invited("bo"), posted())
    _ = worlds.secretly_either(
      owner: admin,
      outsiders: [bo, anonymous()],
      () => admin.post_call(Server.people.invite("Ann", "ann@example.com", :dancer)),
      () => admin.post_call(Server.people.invite("Ann", "amy@example.com", :dancer)),
    )
    try_the_rest(class, [bo, anonymous()])
  })
}

// Signing up is left out, since it puts an outsider on the list, and is meant to show the names.
test "someone who isn't on a class's list can't tell who is" with scenarios {
  set_time_limit(5m)
  two_worlds.run(
    play,
    worlds => {
      class = posted()
      (ann, amy) = (joined("Ann"), joined("Amy"))
      outsiders = [joined("Bo"), teacher("Uma"), anonymous()]
      _ = worlds.secretly_either(
        owner: class.tess,
        outsiders: outsiders,
        () => ann.post_call(class.signing_up(:lead)),
        () => amy.post_call(class.signing_up(:lead)),
      )
      try_the_rest(class, outsiders)
    },
    except: ["POST /_calls/places/sign_up"],
  )
}

// These are the calls whose arguments two_worlds can't make up.
fn try_the_rest(class: Posted, outsiders: [TestClient]) {
  for outsider in outsiders {
    _ = outsider.post_call(Server.teaching.post(lindy_hop()))
    _ = outsider.post_call(class.editing(lindy_hop(size: 8)))
    _ = outsider.post_call(class.changing(:either))
    _ = outsider.post_call(Server.places.withdraw(class.id, Seen.of(Standing {
      choice: :lead,
      part: :lead,
    })))
  }
}

test "no request breaks a rule or gets a 500" (seed: request_search.Seed) with scenarios {
  set_time_limit(5m)
  request_search.run(play, seed, set_up_users)
}

// List what a lower role may use after `except`, so that a route that's added later is refused too.
const only_for_admins = """
  /_calls/people/* except /_calls/people/list /_calls/people/invite /_calls/people/withdraw
  /_calls/people/set_disabled
  """

// This is called for each of two users, on one server. If the test can't make an export work, it
// prints a line to add here, and a release waits for that.
fn set_up_users(name: Str) -> Customer {
  (user, signed_out, admin) = (joined(name), joined("old-{name}"), signed_in("admin"))
  expect signed_out.post("/_calls/sign_out", "").status() == 204
  ((clerk, _), (leaver, leaver_id)) =
    (invited("clerk-{name}", :teacher), invited("left-{name}", :teacher))

  details = Details { ..lindy_hop(size: 2, max_imbalance: 0), title: "Lindy Hop for {name}" }
  class = Posted { tess: clerk, id: clerk.send(Server.teaching.post(details)) }
  admin.send(class.signing_up(:lead))
  clerk.send(class.removing_first())
  _ = clerk.send(class.editing(Details { ..details, about: "Bring water." }))

  // The user waits, and is then let in, which gives them an update.
  user.send(class.signing_up(:lead))
  leaver.send(class.signing_up(:either))

  Customer {
    people: [user],
    staff: [copy admin, copy clerk],  // They may see every user's data.
    staff_only: ["/_calls/people/*", "/_calls/teaching/*", "/_calls/register/*"],
    refused: [(signed_out, "/_calls/account/me"), (clerk, only_for_admins)],
    leavers: [(leaver, admin.new_call(Server.people.set_disabled(leaver_id, true)))],
  }
}
