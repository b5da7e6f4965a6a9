/* Both ways of printing have these. */
section :global(.field-row) { display: flex; flex-wrap: wrap; align-items: end; gap: 0.75rem }
section :global(.field-row label) { flex: 1 1 9rem }
section :global(.field-row :is(input:not([type="checkbox"]), select)) { width: 100%; min-width: 0 }
section :global(.alert) { display: flex; flex-wrap: wrap; align-items: center; gap: 0.5rem; margin: 0; overflow-wrap: anywhere }
section :global(.alert span) { flex: 1 1 16rem }
