section {
  display: flex;
  flex-wrap: wrap;
  gap: 0.25rem 1.5rem;
  padding-top: 0.9rem;
  border-top: 1px solid var(--border);
  break-inside: avoid;
}

h3 { flex: 0 0 12rem; margin: 0; font-size: 0.95rem }
section > div { flex: 1 1 20rem; min-width: 0 }
p { margin: 0 0 0.25rem; overflow-wrap: anywhere }

@media print {
  section { margin-top: 0.9rem }
}
