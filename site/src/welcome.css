.welcome {
  display: grid;
  grid-template-columns: repeat(auto-fit, minmax(min(20rem, 100%), 1fr));
  align-content: center;
  align-items: center;
  gap: 2rem 4rem;
  max-width: 62rem;
  min-height: 100dvh;
  margin-inline: auto;
  padding: 1.5rem;
}

h1 { font-size: clamp(2rem, 5vw, 3.25rem); line-height: 1.05; letter-spacing: -0.03em }
.hint { text-align: center }

.stairs { display: flex; align-items: end; gap: 4px; margin: 0; padding: 0; list-style: none }
.stairs li {
  flex: 1;
  margin: 0;
  padding: 0.6rem 0.5rem;
  border-radius: var(--radius) var(--radius) 0 0;
  background: var(--level);
  color: var(--on-level);
}
.stairs span { display: block; font-size: 0.75rem }
