/* The table scrolls in its own box, where the places and dates stay in view. */
.numbers { max-height: 80dvh; margin-inline: 0; padding-inline: 0; scroll-padding: 2rem 0 0 6.5rem }
.numbers :global(:is(th, td)) { padding: 0.3rem 0.2rem; vertical-align: top }
.numbers :global(th + th) { text-align: center }

.name { width: 6rem; padding-top: 0.35rem; overflow-wrap: anywhere; white-space: normal }

.need { display: grid; min-width: 4.2rem; gap: 0.1rem; text-align: center; font-variant-numeric: tabular-nums }
.need :global(input) { width: 100%; min-width: 0; padding-inline: 0.2rem; text-align: center }
.need small { font-size: 0.75rem; line-height: 1.2; white-space: normal }
