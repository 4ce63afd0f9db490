.office-title { min-width: 0; overflow-wrap: anywhere }
.yours { display: block; overflow-wrap: anywhere }
.seats {
  margin-inline-start: 0.25rem;
  font-family: var(--font-sans);
  font-size: 0.9rem;
  font-weight: 450;
  white-space: nowrap;
}

.office-links { display: flex; flex-wrap: wrap; gap: 0.375rem }
.office-links a { flex: none; max-width: 100%; overflow: hidden; justify-content: start }

@media (width < 56rem) {
  .office-links {
    position: sticky;
    top: 3.25rem;  /* just under the top bar */
    z-index: 1;
    flex-wrap: nowrap;
    overflow-x: auto;
    padding-block: 0.5rem;
    background: var(--background);
  }
  .office-links a { max-width: 70% }
}
