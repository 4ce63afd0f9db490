.welcome {
  display: grid;
  align-content: center;
  gap: 2rem 5rem;
  max-width: 66rem;
  min-height: 100dvh;
  margin-inline: auto;
  padding: 2rem 1.25rem;
}

@media (width >= 56rem) {
  .welcome { grid-template-columns: 1fr 24rem }
  .headline { align-self: end }
  .door { grid-area: 1 / 2 / 3; align-self: center }
}

.headline h1 {
  margin-block: 1.25rem 1rem;
  font-size: clamp(2.2rem, 5vw, 3.6rem);
  line-height: 1.05;
}
.headline p { color: var(--muted-foreground); font-size: 1.25rem }

.spectrum { display: flex; gap: 0.25rem }
.spectrum span { width: 2.5rem; height: 0.5rem; border-radius: 0.25rem; background: var(--tone) }

.how { display: grid; align-content: start; gap: 0.9rem; margin: 0; padding: 0; list-style: none }
.how li { display: flex; gap: 0.75rem; margin: 0 }
.how :global(svg) { flex: none; width: 1.3rem; height: 1.3rem; color: var(--primary-text) }

.languages { justify-content: center; gap: 1.5rem }
