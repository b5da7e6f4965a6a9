.entry { max-width: 26rem; height: 3.5rem; font: 700 1.75rem var(--font-code); letter-spacing: 0.05em; text-transform: uppercase }
.entry::placeholder { opacity: 0.4 }

.answer { display: grid; gap: 0.6rem; align-content: start; min-height: 9rem; padding: 1rem 1.1rem; border-radius: 0.6rem; background: var(--muted) }
h3 { display: flex; align-items: center; gap: 0.4rem; margin: 0; font-size: 1.05rem }
p { margin: 0 }
q { font-weight: 600 }

dl { display: flex; flex-wrap: wrap; gap: 0.5rem 2.5rem; margin: 0 }
dt { color: var(--muted-foreground); font-size: 0.8rem }
dd { margin: 0; font-size: 1.2rem; font-weight: 600; overflow-wrap: anywhere }

.guesses { display: flex; flex-wrap: wrap; gap: 0.5rem }
.guesses button { display: grid; justify-items: start; gap: 0.1rem; height: auto; padding: 0.5rem 0.75rem; border: 1px solid var(--border); background: var(--card); font-size: 1.1rem }
.guesses small { color: var(--muted-foreground); font-size: 0.8rem; font-weight: 400; white-space: normal }
