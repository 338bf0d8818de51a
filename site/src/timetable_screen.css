.class-card { position: relative; display: flex; flex-wrap: wrap; align-items: center; gap: 1rem }
.words { display: grid; flex: 1 1 12rem; gap: 0.3rem }
.badge { flex: 0 1 auto; max-width: 100%; height: auto; white-space: normal }
h2 { font-size: 1.25rem }

/* The title's link covers the whole card. */
h2 a { color: inherit; text-decoration: none }
h2 a::after { content: ""; position: absolute; inset: 0 }
.class-card:hover { border-color: var(--primary) }

.balance { display: grid; flex: 0 0 16rem; gap: 0.45rem }
.balance p { font-size: 0.85rem }
@media (max-width: 40rem) { .balance { flex-basis: 100% } }
