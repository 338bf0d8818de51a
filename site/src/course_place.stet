// The part of a course's screen where a dancer signs up, changes their choice or leaves.
import calls
import widgets/dialog
import ../../share/dates
import ../../share/standing { Standing }
import ../../src/course_page { CoursePage, Offer, Week }
import ../../src/course_places
import ../../src/places { PlacesInLine }
import ./wording
import ./your_place { ChangeOffers, ChoiceButton, Offers, PlaceCard, would_help }

pub view CoursePlace(page: CoursePage) {
  live open = page.weeks.filter(it => it.summary.status is :open)
  live own = @open.filter(it => it.summary.mine is not none)
  live is_waiting = @own.any(it => it.place_in_line is not none)

  <PlaceCard is_in={not @own.is_empty() and not @is_waiting}>
    if @own.first() is some(first) {
      <header class="row">
        <CourseStanding own={first} is_waiting={@is_waiting}/>
        <LeaveButton id={page.id} own={@own}/>
      </header>
      <ChangeOffers
        is_open={page.offers.any(offer => helps_in_some_week(offer, @own))}
        warning={change_warning(@is_waiting)}
      >
        for offer in page.offers { <ChangeButton id={page.id} own={@own} offer={offer}/> }
      </ChangeOffers>
    } else {
      <h2>"Which part will you dance?"</h2>
      <p class="muted">"One press signs you up for every open week."</p>
      <Offers>
        for offer in page.offers {
          <SignUpButton id={page.id} open={@open} offer={offer}/>
        }
      </Offers>
    }
  </PlaceCard>
}

view CourseStanding(own: Week, is_waiting: Bool) {
  course = own.summary.course else return
  choice = own.summary.mine?.choice else return

  <div class="standing" role="status">
    <h2>{wording.standing_in(course)}</h2>
    <p>
      "You signed up as a {choice.noun()}."
      if choice is :either { " Your part may still change." }
    </p>
    if is_waiting {
      <small class="muted">
        "We'll email you if you get in. Open a week to see what would let you in."
      </small>
    }
  </div>
}

fn helps_in_some_week(offer: Offer, own: [Week]) -> Bool {
  offer.refusal is none
    and own.any(it => would_help(offer.outcomes[it.summary.id], it.place_in_line is not none))
}

table change_warning(is_waiting: Bool) -> Str {
  true  => "In each week that you're waiting for, you'd give up your place in line."
  false => "You'd keep your places."
}

view SignUpButton(id: Text, open: [Week], offer: Offer) {
  live decision = calls.deciding_on(open.map(it => (copy it.summary.id, copy it.summary.schedule)))

  <ChoiceButton
    label="Sign up as {offer.choice.name}"
    choice={offer.choice}
    disabled={offer.refusal is not none}
    on.click={await Server.course_places.sign_up(id, @decision.seen, offer.choice)}
  >
    <Outcomes offer={offer} weeks={open}/>
  </ChoiceButton>
}

view ChangeButton(id: Text, own: [Week], offer: Offer) {
  live decision = calls.deciding_on(
    own.map(
      week => (
        copy week.summary.id,
        PlacesInLine {
          before: week.place_in_line,
          after: offer.outcomes.get(week.summary.id)?.place_in_line,
        },
      )
    )
  )

  <ChoiceButton
    label="Change to {offer.choice.name}"
    choice={offer.choice}
    disabled={offer.refusal is not none}
    on.click={await Server.course_places.change_choice(id, @decision.seen, offer.choice)}
  >
    <Outcomes offer={offer} weeks={own}/>
  </ChoiceButton>
}

// Weeks that would turn out alike share a line.
view Outcomes(offer: Offer, weeks: [Week]) {
  if offer.refusal is some(refusal) {
    <span class="muted">{refusal}</span>
    return
  }

  for sentence in Set.of(offer.outcomes.values().map(wording.what_if)) {
    alike = weeks.filter(it => wording.what_if(offer.outcomes[it.summary.id]) == sentence)
    <span
      class={if offer.outcomes[alike[0].summary.id].part is none { "muted" } else { "success" }}
    >
      "{dates.listed(alike.map(it => dates.month_and_day(it.summary.details.day)))}: {sentence}"
    </span>
  }
}

view LeaveButton(id: Text, own: [Week]) {
  live decision = calls.deciding_on(standings(own))

  <button
    on.click={if await confirm_leaving() { await Server.course_places.leave(id, @decision.seen) }}
  >
    "Leave course"
  </button>
}

fn standings(own: [Week]) -> List<(Text, Standing)> {
  own.map(it => (copy it.summary.id, it.summary.mine else panic("these weeks list them")))
}

fn confirm_leaving() -> Bool {
  await dialog.confirm(
    "Leave this course?",
    detail: "You'll come off every open week. If you sign up again, you'll be behind everyone who is on the lists by then.",
    accept: "Yes, leave",
    decline: "Stay",
    is_destructive: true,
  )
}
