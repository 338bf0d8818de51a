.welcome { display: grid; align-items: center; gap: 2rem 4rem }
@media (min-width: 48rem) { .welcome { grid-template-columns: 1fr 24rem; min-height: 80vh } }
.welcome :global(.logo) { width: 6rem; height: 3.75rem }
h1 { font-size: clamp(2.2rem, 5vw, 3.2rem); color: var(--primary-text) }
.tagline { font-size: 1.2rem }
.point { display: flex; align-items: baseline; gap: 0.7rem; color: var(--muted-foreground) }
