@import "stet/look";

@palette { color: #8f2450; gray: warm }

:root {
  --font-size: 15px;
  --font-heading: "Iowan Old Style", "Palatino Linotype", Palatino, Georgia, serif;
  --radius: 10px;
  --lead: light-dark(#d07a12, #f0a94a);
  --follow: light-dark(#13797f, #4cc0c4);
}

.brand { font: 600 1.15rem var(--font-heading) }
.logo { width: 2rem; height: 1.25rem; fill: var(--lead) }
.logo circle + circle { fill: var(--follow); opacity: 0.88 }
h1 { font-size: 1.9rem }
h1, h2 { font-family: var(--font-heading); overflow-wrap: anywhere }
h2 { font-size: 1.25rem }

/* These space their children with a gap. */
:is(.card.stack, .class-card, form.card, .words, .standing) > * { margin-block: 0 }
.card.stack { --gap: 0.8rem }

.facts {
  display: flex; flex-wrap: wrap; gap: 0.15rem 1rem; margin: 0; padding: 0;
  list-style: none; color: var(--muted-foreground);
}
.facts li { display: flex; align-items: center; gap: 0.35rem; margin: 0; overflow-wrap: anywhere }

.class-form { --column-width: 10rem; max-width: 42rem }

.unread { padding-inline: 0.4rem; border-radius: 1rem; background: var(--primary); color: var(--primary-foreground) }
.refusal { display: grid; justify-items: center; gap: 1rem; padding: 4rem 1rem; text-align: center }

.sign-in { width: 100%; max-width: 24rem; margin-inline: auto }
.signed-out { visibility: hidden }
.sign-in-again { width: 26rem; border: 0; background: none; box-shadow: none }
.sign-in-again[open] { display: grid; gap: 1rem }
.sign-in-again > .row { order: -1 }
.sign-in-again::backdrop { background: var(--background) }
fieldset[name=code] { display: contents }
