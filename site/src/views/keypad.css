.keypad { display: grid; grid-template-columns: repeat(10, 1fr); gap: 3px }

.keypad button {
  height: 1.85rem;
  padding: 0;
  border: 1px dashed var(--border);
  border-radius: 0.3rem;
  color: var(--muted-foreground);
  font: 400 0.9rem var(--font-code);
  text-align: center;
  text-decoration: line-through;
}

.keypad button[aria-pressed="true"] {
  border: 1px solid color-mix(in srgb, var(--primary) 35%, transparent);
  background: var(--selected);
  color: var(--foreground);
  font-weight: 700;
  text-decoration: none;
}

.keypad button:hover { border-color: var(--primary) }
