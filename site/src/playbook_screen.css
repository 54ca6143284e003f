.tier {
  display: grid;
  grid-template-columns: 10rem minmax(0, 1fr);
  overflow: hidden;
  border: 1px solid var(--border);
  border-radius: calc(var(--radius) * 1.5);
  background: var(--card);
}
.retired { --level: var(--secondary); --on-level: var(--foreground) }

.tier-label { padding: 1rem; background: var(--level); color: var(--on-level); print-color-adjust: exact }
.tier-count { margin-top: 0.5rem; font-size: 0.8rem }

.duty { display: flex; flex-wrap: wrap; gap: 0.75rem 1.5rem; padding: 0.9rem 1.25rem }
.duty:not(:last-child) { border-bottom: 1px solid var(--border) }
.duty *, .tier-label > * { margin-block: 0 }
.duty > div { flex: 1 1 14rem }
.duty > .duty-buttons { flex: none }
.duty h3, .undo { font-size: 1em; line-height: 1.6 }
.add { margin: 0.5rem }

@media (width < 48rem) {
  .tier { grid-template-columns: minmax(0, 1fr) }
  .tier-label { display: flex; align-items: baseline; gap: 0.75rem }
  .tier-count { margin: 0 0 0 auto }
}
