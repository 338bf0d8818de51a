import calls { Edit, ExportCall, Seen }
import time
import server/access_test { Customer, Exception }
import server/request_search
import server/scenarios { Reply, TestClient, anonymous, wait }
import server/two_worlds
import ../share/parts { Choice, Part }
import ../share/standing { Standing }
import ./account { address_of, joined, signed_in }
import ./course_places
import ./course_studio { PostedCourse, course_by, posted_course }
import ./course_teaching { Plan }
import ./dance_class { Details }
import ./fixtures { lindy_hop, march }
import ./inbox { updates_of }
import ./main { play }
import ./people { id_of, invited }
import ./places { PlacesInLine }
import ./register
import ./studio { Posted, posted, posted_by, teacher }
import ./teaching
import ./timetable
import ./updates

// What the app is meant to share.
const shared_routes: List<Exception> = [
  :shared("/_calls/account/join"),
  :shared("/_calls/reset/*"),
  // Every dancer may see every class and sign up for it, which can move others on its list.
  :shared_reply("/_calls/timetable/upcoming"),
  :shared("/_calls/class_page/show"),
  :shared("/_calls/course_page/show"),
  :shared("/_calls/places/*"),
  :shared("/_calls/course_places/*"),
]

// This fails if a user can see or change what's another's, or use what's only for staff. It finds
// each export by itself.
test "each route keeps users apart" with scenarios {
  set_time_limit(5m)
  access_test.run(play, set_up_with_course, shared_routes)
}

// Once a set-up has let hours pass, access_test finds no way to change a password, though a person
// still can. So that route is left to the test above.
test "each route keeps users' past classes apart" with scenarios {
  set_time_limit(5m)
  access_test.run(
    play,
    set_up_regulars,
    shared_routes + [:untested("/_calls/account/change_password")],
  )
}

// The tests above let a `:shared` route send anything. This one plays a scene twice, changing only
// a secret, and fails if any route then sends an outsider something different.
test "only teachers and admins can tell what a dancer's email address is" with scenarios {
  set_time_limit(20m)
  two_worlds.run(play, worlds => {
    (admin, (bo, _), class) = (signed_in("admin"), invited("bo"), posted())
    _ = worlds.secretly_either(
      owner: admin,
      outsiders: [bo, anonymous()],
      () => admin.post_call(Server.people.invite("Ann", "ann@example.com", :dancer)),
      () => admin.post_call(Server.people.invite("Ann", "amy@example.com", :dancer)),
    )
    try_the_rest(class, [bo, anonymous()])
    try_courses(class.tess, [bo, anonymous()])
  })
}

test "someone who isn't on a class's list can't tell who is, even once it's over" with scenarios {
  set_time_limit(20m)
  is_over = each(false, true)

  // Signing up for an open class puts an outsider on its list, and is meant to show the names.
  meant_to_tell: List<Str> = if is_over { [] } else { ["POST /_calls/places/sign_up"] }
  two_worlds.run(play, worlds => {
    class = posted()
    ((ann, ann_id), amy, bo, uma) = (invited("Ann"), joined("Amy"), joined("Bo"), teacher("Uma"))
    outsiders = [bo, uma, anonymous()]

    // The outsiders know both dancers from another class.
    umas = posted_by(uma)
    for dancer in [ann, amy, bo] { dancer.send(umas.signing_up(:either)) }
    _ = worlds.secretly_either(
      owner: class.tess,
      outsiders: outsiders,
      () => ann.post_call(class.signing_up(:lead)),
      () => amy.post_call(class.signing_up(:lead)),
    )

    if is_over {
      wait(120h)
      expect bo.send(Server.timetable.past()).map(it => it.id) == [umas.id]
    }

    try_the_rest(class, outsiders)
    for outsider in outsiders {
      _ = outsider.post_call(Server.register.remove(class.id, ann_id, Seen.of(true)))
    }
  }, except: meant_to_tell)
}

// Bo is on the course, but misses the week that's in question.
test "someone who isn't on a week's list can't tell who is, even if they're on its course"
    with scenarios {
  set_time_limit(20m)
  two_worlds.run(play, worlds => {
    course = posted_course(week_count: 2)
    (ann, amy, uma) = (joined("Ann"), joined("Amy"), teacher("Uma"))
    bo = course.add("Bo", :follow)
    course.miss(bo, 1)
    outsiders = [bo, uma, anonymous()]
    _ = worlds.secretly_either(
      owner: course.tess,
      outsiders: outsiders,
      () => sign_up_for_first_week(course, ann),
      () => sign_up_for_first_week(course, amy),
    )

    // Until it starts, anyone could put themselves on its list, which is meant to show the names.
    wait(120h)
    try_courses(course.tess, outsiders)
  })
}

fn sign_up_for_first_week(course: PostedCourse, dancer: TestClient) -> Reply {
  dancer.send(course.signing_up(:follow))
  dancer.post_call(course.week(2).withdrawing(dancer))
}

// Tess moves the class and moves it back, which leaves no trace but Ann's updates.
test "nobody else can tell what updates a dancer has, or has read" with scenarios {
  set_time_limit(20m)
  two_worlds.run(play, worlds => {
    class = posted()
    ann = class.add("Ann", :lead)
    (admin, bo) = (signed_in("admin"), joined("Bo"))
    _ = worlds.secretly(owner: ann, outsiders: [admin, bo, anonymous()], () => {
      _ = class.tess.send(class.editing(Details { ..lindy_hop(), venue: "Town Hall" }))
      _ = class.tess.send(class.editing(lindy_hop()))
      ann.post_call(Server.updates.mark_read(updates_of(ann)[0].id))
    })

    invite_and_withdraw(admin, "Cy")
    try_the_rest(class, [admin, bo, anonymous()])
    try_courses(class.tess, [bo, anonymous(), admin])
    _ = admin.post_call(class.removing_first())
  })
}

test "a visitor can't tell that a class has been posted" with scenarios {
  set_time_limit(5m)
  two_worlds.run(play, worlds => {
    tess = teacher()
    _ = worlds.secretly(
      owner: tess,
      outsiders: [anonymous()],
      () => tess.post_call(Server.teaching.post(lindy_hop())),
    )
  })
}

// These are the calls whose arguments two_worlds can't make up.
fn try_the_rest(class: Posted, outsiders: [TestClient]) {
  later = Details { ..lindy_hop(), day: march(20) }
  other = posted_by(class.tess, later)
  for outsider in outsiders {
    _ = outsider.post_call(Server.teaching.post(later))
    _ = outsider.post_call(
      Server.teaching.update(class.id, Edit.of(lindy_hop(), lindy_hop(size: 8)))
    )

    // Some of these work in the other class, so two_worlds can try them with other arguments too.
    _ = outsider.post_call(other.signing_up(:lead))
    for call in dancers_calls(class) + dancers_calls(other) { _ = outsider.post_call(call) }
    _ = outsider.post_call(other.signing_up(:lead))
  }
}

// The same for courses. A scene that has both has nearly more replies than a test can hold.
fn try_courses(tess: TestClient, outsiders: [TestClient]) {
  later = Details { ..lindy_hop(), day: march(20) }
  course = course_by(tess, later, week_count: 2)
  for outsider in outsiders {
    _ = outsider.post_call(Server.course_teaching.post(Plan { first_week: later, week_count: 2 }))
    for call in a_leads_calls(course) { _ = outsider.post_call(call) }
  }

  for outsider in outsiders { _ = outsider.post_call(course.canceling()) }
}

// The only lead on a course signs up, misses a week, comes back to it and leaves.
fn a_leads_calls(course: PostedCourse) -> List<ExportCall<()>> {
  leading = Standing { choice: :lead, part: some(:lead) }
  [
    course.signing_up(:lead),
    Server.places.withdraw(course.week(2).id, Seen.of(leading)),
    course.coming_back(2),
    Server.course_places.leave(course.id, Seen.of(course.week_ids.map(id => (copy id, leading)))),
  ]
}

// Every change of choice and every withdrawal for a dancer who is in, or first in line, and a
// switch of part.
fn dancers_calls(class: Posted) -> List<ExportCall<()>> {
  parts: [Part?] = [none, some(:lead), some(:follow)]
  in_line: [Int?] = [none, some(1)]
  shown = in_line.flat_map(before => in_line.map(after => PlacesInLine { before, after }))
  changes = Choice.all.flat_map(choice => shown.map(it => class.changing(choice, it)))
  withdrawals = Choice.all.flat_map(
    choice => parts.map(part => Server.places.withdraw(class.id, Seen.of(Standing {
      choice,
      part,
    })))
  )
  changes + [class.switching(:follow)] + withdrawals
}

test "no request breaks a rule or gets a 500" (seed: request_search.Seed) with scenarios {
  set_time_limit(5m)
  request_search.run(play, seed, set_up_search)
}

// Each search notes the routes that only the other's set-up reaches. One set-up for both is slower,
// and reaches fewer.
test "no request about a course breaks a rule or gets a 500" (seed: request_search.Seed)
    with scenarios {
  set_time_limit(5m)
  request_search.run(play, seed, set_up_course_search, requests: 400)
}

fn set_up_course_search(name: Str) -> Customer {
  (user, admin) = (joined(name), signed_in("admin"))
  set_up_course(admin, user, name)
  Customer { people: [user], staff: [admin] }
}

fn set_up_search(name: Str) -> Customer {
  invite_and_withdraw(signed_in("admin"), "guest-{name}")
  customer = set_up_users(name)
  (user, class) = (customer.people[0], posted_by(customer.staff[1]))
  user.send(class.signing_up(:either))
  user.send(class.switching(:follow))
  customer
}

// List what a lower role may use after `except`, so that a route that's added later is refused too.
const only_for_admins = """
  /_calls/people/* except /_calls/people/list /_calls/people/invite /_calls/people/withdraw
  """

// This is called for each of two users, on one server. If the test can't make an export work, it
// prints a line to add here, and a release waits for that.
fn set_up_users(name: Str) -> Customer {
  (user, signed_out, admin) = (joined(name), joined("old-{name}"), signed_in("admin"))
  expect signed_out.post("/_calls/sign_out", "").status() == 204
  ((clerk, _), (leaver, leaver_id)) =
    (invited("clerk-{name}", :teacher), invited("left-{name}", :teacher))

  details = Details { ..lindy_hop(size: 2, max_imbalance: 0), title: "Lindy Hop for {name}" }
  class = posted_by(clerk, details)
  admin.send(class.signing_up(:lead))
  clerk.send(class.removing_first())
  _ = clerk.send(class.editing(Details { ..details, about: "Bring water." }))

  // The user waits, and is then let in, which gives them an update.
  user.send(class.signing_up(:lead))
  leaver.send(class.signing_up(:either))

  Customer {
    people: [user],
    staff: [copy admin, copy clerk],  // They may see every user's data.
    staff_only: [
      "/_calls/people/*", "/_calls/teaching/*", "/_calls/register/*",
      "/_calls/course_teaching/*", "/_calls/course_register/*",
    ],
    refused: [(signed_out, "/_calls/account/me"), (clerk, only_for_admins)],
    leavers: [(leaver, admin.new_call(Server.people.set_disabled(leaver_id, true)))],
  }
}

fn set_up_with_course(name: Str) -> Customer {
  customer = set_up_users(name)
  set_up_course(customer.staff[1], customer.people[0], name)
  customer
}

// These are the calls about a course whose arguments access_test can't make up.
fn set_up_course(clerk: TestClient, user: TestClient, name: Str) {
  first_week = Details { ..lindy_hop(size: 2, max_imbalance: 0), title: "Jive for {name}" }
  course = course_by(clerk, first_week, week_count: 2)
  user.send(course.signing_up(:lead))
  clerk.send(course.removing(name))
  _ = clerk.send(course.editing(it => { it.about = "Bring water." }))
  dance_every_way(course, user)
  user.send(course.signing_up(:lead))
  clerk.send(course_by(clerk, first_week, week_count: 2).canceling())
}

// The dancer ends up off the course. They expect to be the only one who waits.
fn dance_every_way(course: PostedCourse, dancer: TestClient) {
  dancer.send(course.signing_up(:lead))
  course.miss(dancer, 2)
  dancer.send(course.coming_back(2))
  dancer.send(course.changing(dancer, :follow, after: [1, 1]))
  dancer.send(course.leaving(dancer))
}

fn invite_and_withdraw(admin: TestClient, name: Str) {
  admin.send(Server.people.invite(name, address_of(name), :dancer))
  id = id_of(admin, name)
  admin.send(Server.people.set_role(id, :teacher))
  admin.send(Server.people.withdraw(id))
}

// The same users, who have each been to a class that's now in the past.
fn set_up_regulars(name: Str) -> Customer {
  customer = set_up_with_course(name)
  soon = Clock.now() + 1h
  class = posted_by(customer.staff[1], Details {
    ..lindy_hop(),
    title: "Tango for {name}",
    day: time.date(soon),
    time: time.time_of_day(soon),
  })

  customer.people[0].send(class.signing_up(:lead))
  wait(5h)
  customer
}
