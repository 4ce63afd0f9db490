.offices { --gap: 1.5rem }
.offices > :global(.office) { margin-block: 0 }

.candidates {
  display: grid;
  grid-template-columns: repeat(auto-fill, minmax(min(19rem, 100%), 1fr));
  gap: 1rem;
  padding: 0;
  list-style: none;
}
.card {
  position: relative;
  display: grid;
  grid-template-columns: auto minmax(0, 1fr);
  align-content: start;
  align-items: center;
  gap: 0.75rem;
  margin: 0;
}
.card h3 { margin: 0; font-size: 1.15rem; overflow-wrap: anywhere }
.card p { grid-column: 1 / -1; margin: 0 }

.card a { color: inherit; text-decoration: none }

/* The name's link covers its whole card. */
.card a::after { content: ""; position: absolute; inset: 0 }
.card:has(a):hover { border-color: var(--primary) }
