ul { margin: 0; padding: 0; list-style: none }
li { margin: 0 }

.legend { display: flex; flex-wrap: wrap; gap: 0.25rem 0.9rem; color: var(--muted-foreground); font-size: 0.8rem }
.legend li { display: flex; align-items: center; gap: 0.3rem }
.legend i { width: 0.7rem; height: 0.7rem; border-radius: 2px }

.trials { display: grid; grid-template-columns: auto minmax(0, 1fr) 11.5rem; gap: 0.45rem 1rem; font-size: 0.9rem }
.trials li { display: grid; grid-column: 1 / -1; grid-template-columns: subgrid; align-items: center }
.trials small { color: var(--muted-foreground) }

.bar { display: flex; gap: 1px; height: 0.8rem; overflow: hidden; border-radius: 3px; background: var(--muted) }
.bar i { flex-basis: 0; min-width: 3px; transition: flex-grow 0.25s }
.result { display: flex; align-items: center; justify-content: end; gap: 0.3rem; font-variant-numeric: tabular-nums; white-space: nowrap }

@media (max-width: 40rem) {
  .trials { grid-template-columns: 1fr auto; row-gap: 0.7rem }
  .trials li { row-gap: 0.2rem }
  .trials small { display: none }
  .bar { grid-area: 2 / 1 / 3 / 3 }
}
