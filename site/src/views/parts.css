.part { display: flex; flex: 1; align-items: center; justify-content: space-between; gap: 0.5rem; min-width: 0 }
.part > div:first-child { display: grid; flex: none; line-height: 1.25 }
.part small { color: var(--muted-foreground) }
.part select { width: auto; min-width: 0; font-size: 0.85rem }
