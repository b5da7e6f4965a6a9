.alert { grid-column: 1 / -1; display: flex; align-items: center; gap: 0.5rem; margin: 0; border-radius: 0 }
