.waiting {
  display: flex;
  flex-wrap: wrap;
  align-items: center;
  gap: 0.75rem 1.5rem;
  padding: 1rem 1.25rem;
  border: 2px solid var(--warning);
  border-radius: calc(var(--radius) * 1.5);
  background: var(--warning-soft);
}
.waiting > div { display: grid; flex: 1 1 16rem; gap: 0.35rem }
.waiting > div > *, li { margin-block: 0 }
h2 { display: flex; align-items: center; gap: 0.5rem; font-size: 1.1rem }

.heard { display: flex; align-items: center; gap: 0.4rem }
