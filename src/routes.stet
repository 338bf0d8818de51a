// The server's routes.
import server/backend
import server/http
import ./account
import ./account_mail
import ./class_page
import ./course_mail
import ./course_page
import ./course_places
import ./course_register
import ./course_teaching
import ./people
import ./places
import ./register
import ./reset
import ./state { database }
import ./teaching
import ./timetable
import ./update_mail
import ./updates

// To keep one user from filling the server, add `calls_per_tenant` (`stet doc OVERLOAD`).
pub fn config() -> http.Config {
  http.Config {
    logged_params: ["id"],  // The log shows each mutation's id, so it mustn't be a secret.
  }
}

// A file's add_routes serves its queries and mutations.
pub fn add(edit router: backend.Router) {
  account.add_routes(edit router)
  class_page.add_routes(edit router)
  course_page.add_routes(edit router)
  course_places.add_routes(edit router)
  course_register.add_routes(edit router)
  course_teaching.add_routes(edit router)
  people.add_routes(edit router)
  places.add_routes(edit router)
  register.add_routes(edit router)
  reset.add_routes(edit router)
  teaching.add_routes(edit router)
  timetable.add_routes(edit router)
  updates.add_routes(edit router)
  backend.add_sign_out(edit router, database)
  router.background(() => account_mail.send_codes(database))
  router.background(() => account_mail.send_links(database))
  router.background(() => update_mail.send_queued())
  router.background(() => course_mail.send_queued())
}

// Says who sent each request.
pub fn identify(request: backend.Credentials) -> backend.Identity {
  backend.identify(request, database.members())
}
