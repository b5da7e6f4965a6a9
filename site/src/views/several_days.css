.ticks { display: flex; flex-flow: row wrap; gap: 0.4rem 1.25rem; min-width: 0; margin: 0 }
.ticks label { overflow-wrap: anywhere }

.field-row .by-place { flex: 2 1 15rem; padding-block: 0.4rem }
.send { display: flex; align-items: center; gap: 0.75rem; margin-inline-start: auto }
