.choices { display: grid; grid-template-columns: repeat(auto-fit, minmax(7rem, 1fr)); gap: 0.5rem }
.choice {
  display: flex;
  align-items: center;
  width: auto;
  padding: 0.75rem;
  border: 2px solid var(--level);
  border-radius: var(--radius);
  cursor: pointer;
}
.choice:has(:checked) { background: var(--level); color: var(--on-level) }
.list { margin-block: 0; max-height: 16rem; overflow-y: auto }
.list li { flex-wrap: wrap }
.effect { white-space: normal }
.replaced { flex-basis: 100% }
.changes { display: grid; gap: 0.4rem; margin-block: 0; padding: 0; list-style: none }
