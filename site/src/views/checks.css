.checks { display: grid; gap: 1px }

label {
  display: flex;
  align-items: center;
  gap: 0.5rem;
  padding: 0.3rem 0.5rem;
  border-radius: var(--radius);
  cursor: pointer;
}

label:hover { background: var(--muted) }
label:has(:checked) { background: var(--selected) }
input { margin: 0 }
.name { flex: 1 }

.promise { position: relative; display: flex; align-items: center; gap: 0.1rem; color: var(--muted-foreground); font-size: 0.8rem; font-weight: 400 }
.promise.is-kept { color: var(--success); font-weight: 600 }
