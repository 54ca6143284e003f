.log { padding: 0; list-style: none }
.log li {
  display: grid;
  grid-template-columns: 11rem minmax(0, 1fr) 11rem;
  gap: 0.15rem 1.5rem;
  margin: 0;
  padding-block: 0.7rem;
  border-top: 1px solid var(--border);
}
.what { font-weight: 600 }

@media screen and (width < 48rem) {
  .log li { grid-template-columns: minmax(0, 1fr) }
}
