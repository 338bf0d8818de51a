header { gap: 1rem }
.words { display: grid; flex: 1 1 14rem; gap: 0.3rem }
.about { max-width: 46rem; white-space: pre-line; overflow-wrap: anywhere }

.weeks { margin: 0; padding: 0; list-style: none }
.week { display: flex; flex-wrap: wrap; align-items: center; gap: 0.5rem 1.5rem; margin: 0; padding-block: 0.8rem }
.week + .week { border-top: 1px solid var(--border) }
.when { display: grid; flex: 1 1 16rem; justify-items: start; gap: 0.3rem; overflow-wrap: anywhere }
.when a { font-weight: 600 }
.closed .when a { color: var(--muted-foreground) }
.place:empty { display: none }
.balance { display: grid; flex: 0 1 19rem; gap: 0.1rem }
.attendance { flex: 0 1 13rem }

@media (max-width: 40rem) {
  .week { gap: 0.3rem 0.5rem }
  .when { flex-basis: 100% }
  .balance { flex: 1 1 9rem }
  .balance :global(.dots), #weeks :global(.legend) { display: none }
  .attendance { flex: 0 1 auto; max-width: 10.5rem }
}
