.sides { display: grid; grid-template-columns: 1fr 1fr; gap: 0.6rem }
.leads { --tone: var(--lead) }
.follows { --tone: var(--follow) }
.line { display: grid; grid-template-rows: auto 1fr; min-width: 0 }
.line h3 { padding-bottom: 0.4rem; border-bottom: 3px solid var(--tone); font-size: 1.05rem }
.line ul { display: grid; grid-auto-rows: 1fr; gap: 0.4rem; margin: 0.6rem 0 0; padding: 0; list-style: none }
.line li {
  display: flex; flex-wrap: wrap; align-items: center; gap: 0 0.5rem; min-height: 2.5rem;
  margin: 0; padding: 0.3rem 0.7rem; border: 1px solid transparent; border-radius: var(--radius);
}
.dancer { background: color-mix(in oklab, var(--tone) 12%, transparent) }
.dancer .name { flex: 1 1 4rem }
.line .me { border-color: var(--tone) }
.line .gap { border: 1px dashed var(--border); color: var(--muted-foreground) }
.name { overflow-wrap: anywhere }
.me .name { font-weight: 600 }

.queue { display: grid; gap: 0.7rem; margin: 0; padding: 0; list-style: none }
.queue li { display: grid; grid-template-columns: auto 1fr auto; align-items: center; gap: 0.1rem 0.6rem; margin: 0 }
.queue li + li { padding-top: 0.7rem; border-top: 1px solid var(--border) }
.queue small { grid-column: 2 / -1 }
