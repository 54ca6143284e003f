.spread, .legend { display: flex; flex-wrap: wrap; padding: 0; list-style: none }
li { margin: 0 }

.spread { gap: 3px }
.spread li {
  padding: 0.6rem 0.8rem;
  border-radius: var(--radius);
  background: var(--level);
  color: var(--on-level);
  print-color-adjust: exact;
}
.spread b { font-size: 1.25rem }

.stats { margin-block: 1.25rem 2rem }

.name-and-marks { display: inline-flex; flex-wrap: wrap; align-items: center; gap: 0.25rem 0.4rem; padding-block: 0.25rem }
.district { font-weight: 600 }

/* The marks differ in shape as well as in color. */
.marks { display: inline-flex; flex-wrap: wrap; gap: 3px; vertical-align: middle }
.mark { width: 1.1em; height: 1.1em; border-radius: 3px; print-color-adjust: exact }
.mark.is-in_place { background: var(--success-mark) }
.mark.is-missing { border: 2px solid var(--tone); background: var(--destructive-soft) }
.mark.is-needless { background: var(--tone); clip-path: polygon(0 8%, 100% 8%, 50% 100%) }
.mark.is-to_check { border: 2px solid var(--tone); border-radius: 50% }
.mark.is-not_required { background: radial-gradient(var(--input) 1.5px, transparent 2px) }

.legend { gap: 0.25rem 1rem; margin: 0 0.5rem; font-size: 0.8rem }
.legend li { display: flex; align-items: center; gap: 0.35rem }

/* On a phone the totals are kept small, so that the most urgent districts are on the first screen. */
@media (width < 30rem) {
  .state-head { display: flex; flex-flow: row nowrap; align-items: center; justify-content: space-between }
  .state-head > hgroup { flex: 1 }
  .state-head > button { flex: none }
  .spread { margin-block: 0.75rem 0; font-size: 0.8rem }
  .spread li { padding: 0.3rem 0.4rem; white-space: nowrap }
  .spread b { font-size: 1em }
  .stats { display: flex; flex-wrap: wrap; gap: 0.15rem 1rem; margin-block: 0.75rem }
  .stats > div { display: flex; flex: none; align-items: baseline; gap: 0.35rem; padding: 0; border: 0 }
  .stats dt { font-size: 0.85rem }
  .stats dd { margin: 0; font-size: 1.1rem }
}
