.field-row label:has([inputmode]) { flex: 1 1 5rem }
.field-row label.labels-used:has(input) { flex-basis: 8.5rem }
