// All that one class's screen shows.
import server/backend { Now, User }
import ../share/parts { Choice, Part }
import ../share/standing { Standing }
import ./access
import ./class_summary { Summary }
import ./forecast { Outcome, Outlook }
import ./places
import ./roster
import ./state { State }
import ./dance_class { Class }

// A dancer on the list. `name` is none if the user may not see it, and the last two are none once
// they're in.
pub data Entry {
  name: Text?,
  is_me: Bool,
  standing: Standing,
  place_in_line: Int?,
  outlook: Outlook?,
}

// What a switch of part would lead to. It doesn't say who would trade.
pub type SwitchOutcome = alone | trade | refused(why: Text)
pub data SwitchOffer { to: Part, outcome: SwitchOutcome }

// The entries are in the order that they signed up. `offers` has each choice that's open to the
// user. A week of a course has none, but may have a `comeback`.
pub data ClassPage {
  summary: Summary,
  entries: List<Entry>,
  offers: List<Outcome>,
  comeback: Outcome?,
  switch: SwitchOffer?,
  may_manage: Bool,
}

export query show(user: User, now: Now, db: State, id: Text) -> ClassPage {
  class = access.class_to_see(db, user, id)
  summary = class_summary.of(db, user, now, id, class)
  ClassPage {
    comeback: comeback(user, summary, class),
    summary,
    entries: entries_for(user, class, access.names_on_list(db, user, class)),
    offers: offers_for(user, class),
    switch: switch_for(user, class, now),
    may_manage: access.may_manage(user, class),
  }
}

fn entries_for(user: User, class: Class, names: List<Text>?) -> List<Entry> {
  outlooks = forecast.outlooks(class.signups, class.details.limits)
  var entries = List<Entry>()
  for at, entry in class.signups {
    entries.push(Entry {
      name: names.map(all => all[at]),
      is_me: entry.dancer_id == user.id,
      standing: entry.standing(),
      place_in_line: roster.place_in_line(class.signups, at),
      outlook: outlooks.get(entry.dancer_id),
    })
  }

  entries
}

fn offers_for(user: User, class: Class) -> List<Outcome> {
  if class.course_id is not none { return [] }
  limits = class.details.limits
  Choice.all.filter_map(choice => forecast.outcome(class.signups, limits, user.id, choice))
}

// It's none unless the class is open, and the user chose either and is in.
fn switch_for(user: User, class: Class, now: Moment) -> SwitchOffer? {
  if class.status(now) is not :open { return none }
  own = try roster.position_of(class.signups, user.id)
  to = try class.signups[own].flexible_part()?.other()
  outcome: SwitchOutcome = match roster.way_to_switch(class.signups, to) {
    some(:alone) => :alone
    some(:trade(_)) => :trade
    none => :refused(places.why_no_switch(class))
  }

  SwitchOffer { to, outcome }
}

// What "I can come after all" would lead to. It's none unless the user is missing this open week.
pub fn comeback(user: User, summary: Summary, week: Class) -> Outcome? {
  if summary.status is not :open or summary.mine is not none { return none }
  course = try summary.course
  choice = try course.open_weeks.filter_map(it => it?.choice).first()
  forecast.outcome(week.signups, week.details.limits, user.id, choice)
}
