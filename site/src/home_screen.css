.election h2 {
  margin: 0;
  font-family: var(--font-heading);
  font-size: 1.5rem;
  overflow-wrap: anywhere;
}
.election h2 a { color: inherit; text-decoration: none }
.election h2 a:hover { color: var(--primary-text); text-decoration: underline }

.facts { gap: 0.5rem 1.25rem }
.faces { display: flex; flex-wrap: wrap; gap: 0.2rem }
.faces:empty { display: none }
