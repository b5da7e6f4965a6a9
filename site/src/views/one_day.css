.order label:has([inputmode]) { flex: 1 1 5rem }
.order label.labels-used:has(input) { flex-basis: 8.5rem }
