.welcome { display: grid; align-items: center; gap: 2rem 4rem; max-width: 62rem; margin-inline: auto; padding: 1.5rem 1rem }
.stack > * { margin-block: 0 }
@media (min-width: 48rem) { .welcome { grid-template-columns: 1fr 24rem; min-height: 90vh } }
.welcome :global(.logo) { width: 6rem; height: 3.75rem }
h1 { font-size: clamp(2.2rem, 5vw, 3.2rem); color: var(--primary-text) }
.tagline { font-size: 1.2rem }
.point { display: flex; align-items: baseline; gap: 0.7rem; color: var(--muted-foreground) }
