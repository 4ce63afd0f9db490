.lists { --gap: 1.5rem }
.lists > * { margin-block: 0 }
.matches { margin: 0; padding: 0; list-style: none }
.match { margin: 0 }
.closest { border-color: var(--primary); box-shadow: 0 0 0 1px var(--primary) }
.closest .place { background: var(--gold); color: var(--on-gold) }
.seated { display: block; color: var(--primary-text); font-weight: 600 }
.against { display: block }

.who { display: flex; flex-wrap: wrap; align-items: center; gap: 0.75rem }
.who > div { flex: 1 1 9rem; min-width: 0 }
.who :is(h2, h3) { margin: 0; font-size: 1.3rem; overflow-wrap: anywhere }

.disagreement {
  --gap: 0.6rem;
  max-width: none;
  padding: 1rem;
  border-radius: var(--radius);
  background: var(--muted);
}

.method { display: grid; gap: 0.4rem; margin: 0; padding-inline-start: 1.1rem; font-size: 0.9rem }
.method li { margin: 0 }

/* This stays in view beside the lists, and can be taller than a laptop's window. */
@media (width >= 56rem) {
  .about-matches { max-height: calc(100dvh - 5.5rem); overflow-y: auto }
  .about-matches > * { flex: none }
}
