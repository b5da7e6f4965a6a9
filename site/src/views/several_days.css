.ticks { display: flex; flex-flow: row wrap; gap: 0.4rem 1.25rem; min-width: 0; margin: 0 }
.ticks label { overflow-wrap: anywhere }
