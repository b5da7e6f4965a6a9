.stranded { grid-column: 1 / -1; display: flex; flex-wrap: wrap; align-items: center; gap: 0.5rem; margin: 0; border-radius: 0 }
.stranded span { flex: 1 1 16rem; overflow-wrap: anywhere }
