.findings { display: flex; flex-direction: column; min-width: 0 }

.verdict {
  display: flex;
  flex-wrap: wrap;
  align-items: center;
  gap: 0.25rem 0.75rem;
  padding: 0.7rem 1.1rem;
  outline: none;
  background: var(--success-soft);
}

.verdict h2 { display: flex; align-items: center; gap: 0.4rem; margin: 0; color: var(--success); font-size: 1.05rem }
.verdict.is-refused { background: var(--destructive-soft) }
.verdict.is-refused h2 { color: var(--destructive) }
.reason { display: flex; flex-basis: 100%; align-items: center; justify-content: space-between; gap: 0.75rem }
.reason button { flex: none }
p { margin: 0; font-size: 0.875rem; overflow-wrap: anywhere }

.finding { display: grid; flex: 1; align-content: center; gap: 0.3rem; padding: 0.6rem 1.1rem; border-top: 1px solid var(--border) }
.finding header { display: flex; align-items: baseline; justify-content: space-between; gap: 0.75rem; margin: 0 }
.finding h3 { margin: 0; font-size: 0.95rem }
.finding strong { color: var(--tone); text-align: right }
.finding p { color: var(--muted-foreground) }

.good { --tone: var(--success) }
.fair { --tone: var(--warning) }
.bad { --tone: var(--destructive) }

.meter { height: 6px; overflow: hidden; border-radius: 3px; background: var(--accent) }
.meter > div { min-width: 3px; height: 100%; background: var(--tone); transition: width 0.25s }
.finding b { color: var(--foreground); font-weight: 500 }
.day { white-space: nowrap }
