// The part of a class's screen where a dancer signs up, and sees where they stand.
import calls
import widgets/dialog
import ../../src/class_page { ClassPage, Entry }
import ../../src/forecast { Outcome }
import ../../src/places { Trade }
import ../../src/timetable { Summary }
import ./dots { Dot }
import ./wording

pub view YourPlace(page: ClassPage) {
  live own = page.entries.first_where(it => it.is_me)

  <section class="card stack" class.admitted={@own?.standing.part is not none} id="your-place">
    if @own is some(entry) {
      <header class="row">
        <Standing entry={entry} summary={page.summary}/>
        <WithdrawButton id={page.summary.id} entry={entry}/>
      </header>
      if not page.offers.is_empty() {
        <Changes page={page} own={entry}/>
      }
    } else {
      <h2>"Which part will you dance?"</h2>
      <div class="offers">
        for offer in page.offers { <SignUpButton summary={page.summary} offer={offer}/> }
      </div>
    }
  </section>
}

view Standing(entry: Entry, summary: Summary) {
  <div class="standing" role="status">
    if entry.standing.part is some(part) {
      <h2>"You're in, {part.verb()}"</h2>
      <p>
        "Your place is safe, whoever else withdraws."
        if entry.standing.choice is :either { " You chose either, so your part may still change." }
      </p>
    } else if entry.outlook is some(outlook) {
      <h2>"You're the {wording.in_line(entry.place_in_line, entry.standing.choice)}"</h2>
      <p>
        if outlook is not :sign_ups(..) { "{wording.no_way_in(wording.free_places(summary))} " }
        "You need " <strong>{wording.awaited(outlook)}</strong> "."
      </p>
      <small class="muted">"We'll email you if you get in."</small>
    }
  </div>
}

view SignUpButton(summary: Summary, offer: Outcome) {
  live decision = calls.deciding_on(summary.schedule)

  <OfferButton
    label="Sign up as {offer.choice.name}"
    offer={offer}
    on.click={await Server.places.sign_up(summary.id, @decision.seen, offer.choice)}
  />
}

// These start folded away, unless one of them would get someone in.
view Changes(page: ClassPage, own: Entry) {
  live is_waiting = own.standing.part is none
  live would_help = page.offers.any(it => it.brings_in > 0 or (@is_waiting and it.part is not none))

  <details open={@would_help}>
    <summary>"Change what you signed up as"</summary>
    <p class="muted">
      if @is_waiting { "You'd give up your place in this line." } else { "You'd keep your place." }
    </p>
    <div class="offers">
      for offer in page.offers {
        <ChangeButton id={page.summary.id} own={own} offer={offer}/>
      }
    </div>
  </details>
}

view ChangeButton(id: Text, own: Entry, offer: Outcome) {
  live decision = calls.deciding_on(Trade { before: own.place_in_line, after: offer.place_in_line })

  <OfferButton
    label="Change to {offer.choice.name}"
    offer={offer}
    on.click={await Server.places.change_choice(id, @decision.seen, offer.choice)}
  />
}

view OfferButton(label: Str, offer: Outcome, ...button) {
  <button
    class="plain offer"
    aria-label={label}
    aria-describedby="offer-{offer.choice.name}"
    disabled={offer.is_line_full}
    ...
  >
    <b><Dot choice={offer.choice}/>{label}</b>
    <span
      id="offer-{offer.choice.name}"
      class={if offer.part is none { "muted" } else { "success" }}
    >
      {wording.what_if(offer)}
    </span>
  </button>
}

view WithdrawButton(id: Text, entry: Entry) {
  live decision = calls.deciding_on(entry.standing)

  <button
    on.click={if await confirm_withdrawal() { await Server.places.withdraw(id, @decision.seen) }}
  >
    "Withdraw"
  </button>
}

fn confirm_withdrawal() -> Bool {
  await dialog.confirm(
    "Withdraw from this class?",
    detail: "If you sign up again, you'll be behind everyone who is on the list by then.",
    accept: "Yes, withdraw",
    decline: "Stay",
    is_destructive: true,
  )
}
