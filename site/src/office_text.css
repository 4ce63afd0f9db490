.office-title { min-width: 0; overflow-wrap: anywhere }
.seats {
  margin-inline-start: 0.25rem;
  font-family: var(--font-sans);
  font-size: 0.9rem;
  font-weight: 450;
  white-space: nowrap;
}
