.position { background: color-mix(in oklab, var(--tone) 14%, var(--card)); color: var(--tone) }
.unanswered {
  outline: 1px dashed var(--input);
  outline-offset: -1px;
  background: none;
  color: var(--muted-foreground);
}

.scale {
  display: grid;
  grid-template-columns: repeat(5, minmax(0, 1fr));
  gap: 0.5rem;
  max-width: none;
  margin: 0;
  padding: 0;
  border: 0;
}

.choice {
  position: relative;
  display: flex;
  flex-direction: column;
  align-items: center;
  gap: 0.25rem;
  padding: 0.75rem 0.25rem;
  border: 1px solid color-mix(in oklab, var(--tone) 35%, var(--card));
  border-radius: var(--radius);
  background: color-mix(in oklab, var(--tone) 6%, var(--card));
  color: var(--tone);
  font-weight: 550;
  text-align: center;
  cursor: pointer;
}
.choice :global(svg) { width: 1.4rem; height: 1.4rem }
.choice:hover { background: color-mix(in oklab, var(--tone) 16%, var(--card)) }
.choice:has(:global(:checked)) {
  border-color: var(--tone);
  background: var(--tone);
  color: var(--card);
}
.choice:has(:global(:focus-visible)) { outline: 2px solid var(--ring); outline-offset: 2px }

/* The radio button covers its label unseen, so it still takes clicks, keys and the focus. */
.choice :global(input) {
  position: absolute;
  inset: 0;
  width: 100%;
  height: 100%;
  margin: 0;
  opacity: 0;
  cursor: pointer;
}

@media (width < 40rem) {
  .scale { grid-template-columns: 1fr; gap: 0.375rem }
  .choice { flex-direction: row; gap: 0.5rem; padding: 0.6rem 0.75rem }
}

.double { background: var(--gold); color: var(--on-gold) }
