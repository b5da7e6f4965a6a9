.map { display: grid; grid-template-columns: 1.4rem minmax(0, 1fr); gap: 4px; font-family: var(--font-code) }
.map > b { font-size: 1.1rem; line-height: 1.45rem }
.squares { display: grid; grid-template-columns: repeat(auto-fit, minmax(1rem, 1fr)); gap: 2px }

.squares span {
  display: grid;
  place-items: center;
  height: 1.45rem;
  border-radius: 3px;
  font-size: 0.75rem;
  cursor: default;
}

.original { color: var(--muted-foreground); font-weight: 700 }
.squares .likely { border-radius: 1rem; box-shadow: inset 0 0 0 1.5px var(--foreground); font-weight: 700 }
.pointed { outline: 2px solid var(--foreground) }

.caption { display: flex; flex-wrap: wrap; align-items: baseline; gap: 0.25rem 0.75rem; min-height: 1.5rem; margin: 0; font-size: 0.9rem }
.caption small { margin-inline-start: auto; color: var(--muted-foreground) }
