.keypad { display: grid; grid-template-columns: repeat(10, 1fr); gap: 3px }

.keypad button {
  height: 1.85rem;
  padding: 0;
  border: 1px dashed var(--border);
  border-radius: 0.3rem;
  color: var(--muted-foreground);
  font: 400 0.9rem var(--font-code);
  text-align: center;
  text-decoration: line-through;
}

.keypad button[aria-pressed="true"] {
  border: 1px solid color-mix(in srgb, var(--primary) 35%, transparent);
  background: var(--selected);
  color: var(--foreground);
  font-weight: 700;
  text-decoration: none;
}

.keypad button:hover { border-color: var(--primary) }

dl { display: grid; grid-template-columns: auto 1fr; align-items: baseline; gap: 0.2rem 0.6rem; margin: 0 }
dt { color: var(--muted-foreground); font-size: 0.8rem; font-weight: 400 }
dd { margin: 0; font: 0.75rem / 1.4 var(--font-code) }
