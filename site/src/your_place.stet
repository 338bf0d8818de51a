// The part of a class's screen where a dancer signs up, and sees where they stand.
import calls
import widgets/dialog
import ../../share/parts { Choice }
import ../../src/class_page { ClassPage, Entry }
import ../../src/places
import ../../src/timetable { Summary }
import ./dots { Dot }
import ./wording

pub view YourPlace(page: ClassPage) {
  <section class="card stack" id="your-place">
    if page.entries.first_where(it => it.is_me) is some(entry) {
      <Standing id={page.summary.id} entry={entry}/>
    } else {
      <h2>"How would you like to dance?"</h2>
      <div class="columns">
        for choice in Choice.all { <SignUpButton summary={page.summary} choice={choice}/> }
      </div>
    }
  </section>
}

view SignUpButton(summary: Summary, choice: Choice) {
  live decision = calls.deciding_on(summary.schedule)

  <button
    aria-label="Sign up as {choice.name}"
    on.click={await Server.places.sign_up(summary.id, @decision.seen, choice)}
  >
    <Dot choice={choice}/>{choice.label()}
  </button>
}

view Standing(id: Text, entry: Entry) {
  live decision = calls.deciding_on(entry.standing)

  <header class="row">
    <hgroup role="status">
      if entry.standing.part is some(part) {
        <h2>"You're in, {part.verb()}"</h2>
        <p>
          "Your place is yours, whoever else withdraws."
          if entry.standing.choice is :either {
            " You chose either, so your part may still change."
          }
        </p>
      } else {
        <h2>"You're the {wording.in_line(entry.place_in_line, entry.standing.choice)}"</h2>
      }
    </hgroup>
    <button
      class="end"
      on.click={if await confirm_withdrawal() { await Server.places.withdraw(id, @decision.seen) }}
    >
      "Withdraw"
    </button>
  </header>
}

fn confirm_withdrawal() -> Bool {
  await dialog.confirm(
    "Withdraw from this class?",
    detail: "If you sign up again, you'll be behind everyone who is on the list by then.",
    accept: "Yes, withdraw",
    decline: "Stay",
    is_destructive: true,
  )
}
