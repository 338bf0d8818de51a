.totals {
  display: grid; grid-template-columns: repeat(auto-fill, minmax(4.6rem, 1fr)); gap: 0.4rem;
  padding: 0; list-style: none; font-size: 0.85rem;
}
.totals li {
  display: grid; align-content: start; margin: 0; padding: 0.4rem;
  border: 1px solid var(--border); border-radius: var(--radius); white-space: nowrap;
}
.totals a { font-weight: 600 }

.who { display: grid; white-space: normal; overflow-wrap: anywhere }
.who .row { --gap: 0.5rem; align-items: baseline }
.mark { display: block; padding: 0.1rem 0.3rem; border-radius: 0.3rem; font-size: 0.8rem; text-align: center }
.mark.lead { background: color-mix(in oklab, var(--lead) 22%, transparent) }
.mark.follow { background: color-mix(in oklab, var(--follow) 22%, transparent) }
.mark.waits { box-shadow: inset 0 0 0 1px var(--input); font-style: italic }
.mark.canceled { opacity: 0.6; text-decoration: line-through }

/* On a phone each dancer is a card, where twelve weeks make two lines of six. */
@media (max-width: 40rem) {
  .grid :global(tbody tr:has(.week)) { display: grid; grid-template-columns: repeat(6, minmax(0, 1fr)); gap: 0.3rem 0.25rem }
  .grid :global(tbody .dancer) { grid-area: 1 / 1 / 2 / 5 }
  .grid :global(tbody .dancer ~ :not(.week)) { grid-area: 1 / 5 / 2 / 7; justify-self: end }
  .grid :global(tbody .week) {
    display: grid; grid-column: auto; grid-template-columns: minmax(0, 1fr); gap: 0;
    width: auto; padding: 0; font-size: 0.8rem; text-align: center; white-space: nowrap;
  }
  .grid :global(tbody .week::before) { float: none; width: auto; margin: 0; padding: 0 }
  .grid :global(tbody tr::before), .grid :global(tbody tr::after) { content: none }
}
