.admitted {
  border-color: color-mix(in oklab, var(--success) 45%, var(--border));
  background: color-mix(in oklab, var(--success) 6%, var(--card));
}
.standing { display: grid; flex: 1 1 16rem; gap: 0.2rem }
.standing h2 { font-size: 1.45rem }

.offers { display: grid; grid-template-columns: repeat(auto-fill, minmax(min(17rem, 100%), 1fr)); gap: 0.75rem }
.offer {
  display: grid; align-content: start; justify-content: stretch; gap: 0.25rem; height: auto; padding: 0.8rem 1rem;
  border: 1px solid var(--input); border-radius: var(--radius); background: var(--card);
  text-align: start; white-space: normal;
}
.offer:enabled:hover { border-color: var(--primary); box-shadow: 0 0 0 1px var(--primary) }
/* It says why it can't be pressed, so it has to stay readable. */
.offer:disabled { border-style: dashed; background: none; color: var(--muted-foreground); opacity: 1 }
.offer b { display: flex; align-items: center; gap: 0.5rem; font-weight: 600 }
.outcomes { display: grid; gap: 0.25rem }
details .offers { margin-top: 0.6rem }
details { padding-bottom: 0; border: 0; border-top: 1px solid var(--border) }
summary { padding-bottom: 0; font-weight: 600 }
