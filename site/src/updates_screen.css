.updates { padding-block: 0.25rem; list-style: none }
li { display: flex; align-items: center; gap: 0.9rem; margin: 0; padding-block: 0.8rem }
li + li { border-top: 1px solid var(--border) }
li > div { display: grid; flex: 1; justify-items: start }
a { color: inherit; text-decoration: none; overflow-wrap: anywhere }
a:hover { text-decoration: underline }
.new a { font-weight: 600 }
