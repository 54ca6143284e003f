.banner {
  display: flex;
  flex-wrap: wrap;
  align-items: center;
  gap: 0.75rem 1.5rem;
  padding: 1.25rem 1.5rem;
  border-radius: calc(var(--radius) * 1.5);
  background: var(--level);
  color: var(--on-level);
  print-color-adjust: exact;
}
.headline { flex: 1 1 12rem }
.headline h2 { font-size: 1.5rem }
.since { font-size: 0.85rem }
.headline .advisory { max-width: 46rem; margin-top: 0.4rem }
.readiness b { display: block; font-size: 1.75rem; line-height: 1.1 }

.headline > *, .lane > *, .lane-head > * { margin-block: 0 }

.lanes { display: grid; grid-template-columns: repeat(2, minmax(0, 1fr)); gap: 2.25rem 1.5rem; margin-top: 1.75rem }
.lane { display: grid; align-content: start; gap: 0.75rem }
.lane-head { grid-column: 1 / -1; padding-bottom: 0.5rem; border-bottom: 3px solid var(--tone) }
.count { float: inline-end; color: var(--tone) }

/* The lanes that have no tasks run across the page, below those that do. */
.across { grid-column: 1 / -1; grid-template-columns: repeat(auto-fill, minmax(min(19rem, 100%), 1fr)) }
.across .lane-head { border-bottom-width: 1px }
.retired { grid-column: 1 / -1 }
.empty { grid-column: 1 / -1; padding-block: 1.5rem }

@media screen and (width < 56rem) {
  .lanes { grid-template-columns: minmax(0, 1fr) }
  .banner { padding: 1rem; column-gap: 1rem }
  .headline h2 { font-size: 1.2rem }
  .readiness b { display: inline; font-size: 1.2rem }
}
