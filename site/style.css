@import "stet/look";

/* The frame is a rain-cloud blue, which leaves the four warning colors to the levels. */
@palette { color: #1f5582; gray: cool }

:root { --font-size: 15px }

.level-green { --level: #25794a; --on-level: #fff }
.level-yellow { --level: #f7d038; --on-level: #382c00 }
.level-orange { --level: #f58f29; --on-level: #331800 }
.level-red { --level: #c62a2f; --on-level: #fff }

.level-chip {
  display: inline-block;
  min-width: 5em;
  padding: 0.15em 0.7em;
  border-radius: 1em;
  background: var(--level);
  color: var(--on-level);
  font-size: 0.8rem;
  font-weight: 600;
  text-align: center;
  print-color-adjust: exact;
}

.level-steps { flex: none; width: 4rem; fill: currentColor }
.level-steps rect:not(.reached) { opacity: 0.22 }

/* Each standing has its own color wherever it's shown. */
.is-missing { --tone: var(--destructive) }
.is-needless { --tone: light-dark(#6d3fc0, #bfa3f5) }
.is-to_check { --tone: var(--warning) }
.is-in_place { --tone: var(--success) }
.is-not_required { --tone: var(--muted-foreground) }

.toned { color: var(--tone) }

/* What someone has typed keeps its line breaks, and can't widen the page. */
.typed { white-space: pre-line; overflow-wrap: anywhere }

.eyebrow {
  display: flex;
  align-items: center;
  gap: 0.3rem;
  color: var(--muted-foreground);
  font-size: 0.75rem;
  font-weight: 600;
  letter-spacing: 0.07em;
  text-transform: uppercase;
}

.account-link { color: inherit; text-decoration: none }
.form-dialog { width: 36rem }
.form-dialog h2 { overflow-wrap: anywhere }
.field-pair { display: grid; grid-template-columns: 1fr 1fr; align-items: start; gap: 1rem }
.short-form { max-width: 28rem }

/* Signing in */
.sign-in { width: 100%; max-width: 24rem; margin-inline: auto }
.signed-out { visibility: hidden }
.sign-in-again { width: 26rem; border: 0; background: none; box-shadow: none }
.sign-in-again[open] { display: grid; gap: 1rem }
.sign-in-again > .row { order: -1 }
.sign-in-again::backdrop { background: var(--background) }
