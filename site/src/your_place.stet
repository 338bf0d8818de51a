// The part of a class's screen where a dancer signs up, and sees where they stand.
import calls
import widgets/dialog
import ../../share/parts { Choice }
import ../../src/class_page { ClassPage, Entry, SwitchOffer }
import ../../src/class_summary { Summary }
import ../../src/forecast { Outcome }
import ../../src/places { PlacesInLine }
import ./attendance { Attendance }
import ./dots { Dot }
import ./wording

pub view YourPlace(page: ClassPage) {
  live own = page.entries.first_where(it => it.is_me)

  <PlaceCard is_in={@own?.standing.part is not none}>
    if @own is some(entry) {
      <header class="row">
        <Standing entry={entry} summary={page.summary}/>
        <WithdrawButton id={page.summary.id} entry={entry}/>
      </header>
      if page.switch is some(offer) { <SwitchButton id={page.summary.id} offer={offer}/> }
      if not page.offers.is_empty() {
        <Changes page={page} own={entry}/>
      }
    } else {
      <h2>"Which part will you dance?"</h2>
      <Offers>
        for offer in page.offers { <SignUpButton summary={page.summary} offer={offer}/> }
      </Offers>
    }
  </PlaceCard>
}

// The same for one week of a course, where a dancer can only miss it, come back or switch part.
pub view WeekPlace(page: ClassPage, course_id: Str) {
  live own = page.entries.first_where(it => it.is_me)

  <PlaceCard is_in={@own?.standing.part is not none}>
    <header class="row">
      if @own is some(entry) {
        <Standing entry={entry} summary={page.summary}/>
      } else if page.comeback is not none {
        <div class="standing" role="status"><h2>"You're missing this week"</h2></div>
      } else {
        <div class="standing"><h2>"Dancers sign up for the whole course"</h2></div>
        <a class="button primary" href="/courses/{course_id}">"Go to the course to sign up"</a>
      }
      <Attendance week={page.summary} comeback={page.comeback}/>
    </header>
    if page.switch is some(offer) { <SwitchButton id={page.summary.id} offer={offer}/> }
  </PlaceCard>
}

pub view PlaceCard(is_in: Bool, children: view()) {
  <section class="card stack" class.admitted={is_in} id="your-place">children()</section>
}

pub view Offers(children: view()) { <div class="offers">children()</div> }

view Standing(entry: Entry, summary: Summary) {
  <div class="standing" role="status">
    if entry.standing.part is some(part) {
      <h2>"You're in, {part.verb()}"</h2>
      <p>
        "Your place is safe, whoever else withdraws."
        if entry.standing.choice is :either { " You chose either, so your part may still change." }
      </p>
    } else if entry.outlook is some(outlook) {
      <h2>"You're the {wording.in_line(entry.place_in_line, entry.standing.choice)}"</h2>
      <p>
        if outlook is not :sign_ups(..) { "{wording.no_way_in(wording.free_places(summary))} " }
        "You need " <strong>{wording.awaited(outlook)}</strong> "."
      </p>
      <small class="muted">"We'll email you if you get in."</small>
    }
  </div>
}

view SignUpButton(summary: Summary, offer: Outcome) {
  live decision = calls.deciding_on(summary.schedule)

  <OfferButton
    label="Sign up as {offer.choice.name}"
    offer={offer}
    on.click={await Server.places.sign_up(summary.id, @decision.seen, offer.choice)}
  />
}

view SwitchButton(id: Text, offer: SwitchOffer) {
  <div class="row">
    <button
      aria-describedby="switch-outcome"
      disabled={offer.outcome is :refused(_)}
      on.click={await Server.places.switch_part(id, offer.to)}
    >
      {offer.to.switch_label()}
    </button>
    <small id="switch-outcome" class="muted">
      match offer.outcome {
        :alone => "Nobody would trade parts with you."
        :trade => "Another flexible dancer would trade parts with you."
        :refused(why) => "{why}"
      }
    </small>
  </div>
}

view Changes(page: ClassPage, own: Entry) {
  live is_waiting = own.standing.part is none

  <ChangeOffers
    is_open={page.offers.any(it => would_help(it, @is_waiting))}
    warning={
      if @is_waiting { "You'd give up your place in this line." } else { "You'd keep your place." }
    }
  >
    for offer in page.offers {
      <ChangeButton id={page.summary.id} own={own} offer={offer}/>
    }
  </ChangeOffers>
}

pub fn would_help(change: Outcome, is_waiting: Bool) -> Bool {
  change.brings_in > 0 or (is_waiting and change.part is not none)
}

// These start folded away, unless one of them would get someone in.
pub view ChangeOffers(is_open: Bool, warning: Str, children: view()) {
  <details open={is_open}>
    <summary>"Change what you signed up as"</summary>
    <p class="muted">{warning}</p>
    <Offers>children()</Offers>
  </details>
}

view ChangeButton(id: Text, own: Entry, offer: Outcome) {
  live decision =
    calls.deciding_on(PlacesInLine { before: own.place_in_line, after: offer.place_in_line })

  <OfferButton
    label="Change to {offer.choice.name}"
    offer={offer}
    on.click={await Server.places.change_choice(id, @decision.seen, offer.choice)}
  />
}

view OfferButton(label: Str, offer: Outcome, on.click) {
  <ChoiceButton
    label={label}
    choice={offer.choice}
    disabled={offer.is_line_full}
    on.click={await on.click()}
  >
    <span class={if offer.part is none { "muted" } else { "success" }}>
      {wording.what_if(offer)}
    </span>
  </ChoiceButton>
}

// Its children say what the choice would lead to.
pub view ChoiceButton(label: Str, choice: Choice, children: view(), ...button) {
  <button class="plain offer" aria-label={label} aria-describedby="offer-{choice.name}" ...>
    <b><Dot choice={choice}/>{label}</b>
    <span id="offer-{choice.name}" class="outcomes">children()</span>
  </button>
}

view WithdrawButton(id: Text, entry: Entry) {
  live decision = calls.deciding_on(entry.standing)

  <button
    on.click={if await confirm_withdrawal() { await Server.places.withdraw(id, @decision.seen) }}
  >
    "Withdraw"
  </button>
}

fn confirm_withdrawal() -> Bool {
  await dialog.confirm(
    "Withdraw from this class?",
    detail: "If you sign up again, you'll be behind everyone who is on the list by then.",
    accept: "Yes, withdraw",
    decline: "Stay",
    is_destructive: true,
  )
}
