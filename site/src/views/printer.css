.order { display: flex; flex-wrap: wrap; align-items: end; gap: 0.75rem }
.order label { flex: 1 1 9rem }
.order label:has([inputmode]) { flex: 1 1 6rem }
.order :is(input, select) { width: 100%; min-width: 0 }
.alert { display: flex; flex-wrap: wrap; align-items: center; gap: 0.5rem; margin: 0 }
.alert span { flex: 1 1 16rem }
