.dot { display: inline-block; flex: none; width: 0.8rem; aspect-ratio: 1; border-radius: 50% }
.dot.lead { background: var(--lead) }
.dot.follow { background: var(--follow) }
.dot.either { background: linear-gradient(135deg, var(--lead) 50%, var(--follow) 50%) }
