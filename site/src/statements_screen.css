.camps { display: grid; grid-template-columns: repeat(5, minmax(0, 1fr)); gap: 0.375rem }
.camp {
  padding: 0.5rem 0.75rem 0.75rem;
  border-top: 4px solid var(--tone);
  border-radius: 0 0 var(--radius) var(--radius);
  background: color-mix(in oklab, var(--tone) 7%, var(--card));
}
.camp > strong { color: var(--tone); font-size: 0.85rem }
.camp ul {
  display: grid;
  justify-items: start;
  gap: 0.25rem;
  margin: 0.4rem 0 0;
  padding: 0;
  list-style: none;
}
.camp li { margin: 0; overflow-wrap: anywhere }
.camp a { color: inherit; text-decoration-color: var(--border) }

.explanations {
  display: grid;
  grid-template-columns: repeat(auto-fill, minmax(min(22rem, 100%), 1fr));
  gap: 1.25rem 2rem;
}
.explanations > .stack { --gap: 0.5rem; align-content: start }

@media (width < 48rem) {
  .camps { grid-template-columns: minmax(0, 1fr) }
  .camp {
    display: grid;
    grid-template-columns: 7.5rem 1fr;
    align-items: baseline;
    padding: 0.4rem 0.6rem;
    border: 0;
    border-inline-start: 4px solid var(--tone);
    border-radius: 0;
  }
  .camp ul { margin: 0 }
}
