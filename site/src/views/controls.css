.controls {
  grid-area: controls;
  border: 1px solid var(--border);
  border-radius: 0.75rem;
  background: var(--card);
}

section { display: grid; grid-template-columns: minmax(0, 1fr); gap: 0.5rem; padding: 0.8rem 1rem }
section + section { border-top: 1px solid var(--border) }
header { display: flex; margin: 0; align-items: baseline; justify-content: space-between; gap: 0.5rem }
h2 { margin: 0; font-size: 1rem }
small:not(.danger) { color: var(--muted-foreground) }

.keep { display: flex; align-items: center; justify-content: space-between; font-weight: 600 }
.keep input { width: 5rem; text-align: right }
.keep select { width: auto }

section > :global(.segmented) { display: flex; width: 100% }
section > :global(.segmented) > :global(button) { flex: 1 1 auto; padding-inline: 0.4rem; font-size: 0.85rem }

.reminder {
  position: sticky;
  z-index: 2;
  top: 0;
  display: flex;
  align-items: center;
  justify-content: space-between;
  padding: 0.5rem 1rem;
  border-bottom: 1px solid var(--border);
  border-radius: 0.75rem 0.75rem 0 0;
  background: var(--card);
  font-size: 1.3rem;
}

.more { display: none }

/* The settings scroll by themselves, so that the tag stays in sight while they're changed. */
@media (width > 56rem) {
  .reminder { display: none }

  .controls {
    position: sticky;
    top: 0.75rem;
    max-height: calc(100dvh - 5.5rem);
    overflow-y: auto;
    scrollbar-width: thin;
    scroll-padding-bottom: 3rem;
  }

  /* This stays at the foot of the panel until the settings that it names come into view. */
  .more {
    position: sticky;
    z-index: 1;
    bottom: 0;
    display: flex;
    width: 100%;
    border-width: 1px 0;
    border-radius: 0;
    background: color-mix(in srgb, var(--primary) 14%, var(--card));
    color: var(--primary-text);
  }
}
