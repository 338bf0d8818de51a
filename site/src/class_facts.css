.day-tile {
  display: grid; flex: none; place-content: center; width: 3.75rem; height: 4.5rem;
  border-radius: var(--radius); text-align: center; line-height: 1.15;
  background: color-mix(in oklab, var(--primary) 10%, transparent); color: var(--primary-text);
}
.day-tile b { font: 600 1.6rem/1.1 var(--font-heading) }
.day-tile small { color: inherit; font-size: 0.7rem; letter-spacing: 0.06em; text-transform: uppercase }
