.duty-card {
  display: flex;
  flex-direction: column;
  gap: 0.5rem;
  margin: 0;
  padding: 0.9rem 1rem;
  border: 1px solid var(--border);
  border-radius: calc(var(--radius) * 1.25);
  background: var(--card);
  box-shadow: 0 1px 3px rgb(0 0 0 / 6%);
  break-inside: avoid;
}
.duty-card > *, .remark > p { margin-block: 0 }
.overdue { border-color: var(--destructive) }
.idle { border-style: dashed; background: none; box-shadow: none }

.top { display: flex; align-items: start; gap: 0.75rem }
h3 { flex: 1; font-size: 1em; text-wrap: wrap }

.remark { padding: 0.5rem 0.65rem; border-radius: var(--radius); background: var(--muted); font-size: 0.85rem }
.holdup, .reopened { background: var(--warning-soft) }

.duty-card > .bottom { display: flex; flex-wrap: wrap; align-items: center; justify-content: end; gap: 0.5rem; margin-top: auto }
.duty-card > .bottom:not(:has(*)) { display: none }
.clock { margin-inline-end: auto; font-size: 0.85rem }
.clock.danger { font-weight: 600 }

@media (width < 30rem) {
  .clock { flex-basis: 100% }
}
