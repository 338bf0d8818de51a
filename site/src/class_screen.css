.words { display: grid; flex: 1 1 14rem; gap: 0.3rem }
.about { max-width: 46rem; white-space: pre-line; overflow-wrap: anywhere }
.lists { display: grid; margin-top: 0.5rem; gap: 1.25rem; align-items: start }
@media (min-width: 52rem) { .lists { grid-template-columns: 6fr 5fr } }
header { gap: 1rem }
.copy { flex: none }
