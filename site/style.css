@import "stet/look";

@palette { color: #8f2450; gray: warm }

:root {
  --font-size: 15px;
  --font-heading: "Iowan Old Style", "Palatino Linotype", Palatino, Georgia, serif;
  --radius: 10px;
  --lead: light-dark(#d07a12, #f0a94a);
  --follow: light-dark(#13797f, #4cc0c4);
}

.shell > main { max-width: 66rem }
.brand { font: 600 1.15rem var(--font-heading) }
h1 { font-size: 1.9rem }
h1, h2 { overflow-wrap: anywhere }
.class-form { --column-width: 10rem; max-width: 42rem }

.sign-in { width: 100%; max-width: 24rem; margin-inline: auto }
.signed-out { visibility: hidden }
.sign-in-again { width: 26rem; border: 0; background: none; box-shadow: none }
.sign-in-again[open] { display: grid; gap: 1rem }
.sign-in-again > .row { order: -1 }
.sign-in-again::backdrop { background: var(--background) }
fieldset[name=code] { display: contents }
