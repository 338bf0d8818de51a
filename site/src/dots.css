.dot { display: inline-block; flex: none; width: 0.8rem; aspect-ratio: 1; border-radius: 50% }
.dot.lead { background: var(--lead) }
.dot.follow { background: var(--follow) }
.dot.either { background: linear-gradient(135deg, var(--lead) 50%, var(--follow) 50%) }
.dot.free { box-shadow: inset 0 0 0 1px var(--input) }

.dots { display: grid; gap: 3px }
.dots > div { display: grid; gap: 3px }
.dots.crowded > div { gap: 1px }
.dots .dot { width: 100% }

.legend { --gap: 1.25rem; justify-content: center; font-size: 0.85rem }
.legend > span { display: inline-flex; align-items: center; gap: 0.4rem }
