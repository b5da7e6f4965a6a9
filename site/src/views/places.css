header label { flex: 0 1 15rem }

.week :global(:is(th, td)) { padding: 0.2rem 0.2rem }
.week :global(th) { text-align: center }
.week :global(th:first-child) { text-align: start }

.name { width: 100%; min-width: 7rem }
.mark { width: 100%; min-width: 0; font-family: var(--font-code); font-weight: 700; text-align: center }

.count {
  --fill: color-mix(in srgb, var(--primary) 24%, transparent);
  width: 100%;
  min-width: 0;
  padding-inline: 0.2rem;
  background-image: linear-gradient(var(--fill), var(--fill));
  background-position: bottom;
  background-repeat: no-repeat;
  font-variant-numeric: tabular-nums;
  text-align: center;
}

.count[aria-invalid="true"] { --fill: color-mix(in srgb, var(--destructive) 24%, transparent); color: var(--destructive); font-weight: 700 }

form input { flex: 0 1 18rem; width: auto; min-width: 0 }
