.card.quiz { --gap: 1.25rem; padding: clamp(1rem, 3vw, 2rem) }

/* Most statements fit this height, so the choices stay under the pointer from one to the next. */
.asked { --gap: 0.5rem; min-height: 9rem; align-content: start }
.asked :global(.statement p) { font-size: clamp(1.3rem, 2.6vw, 1.8rem); line-height: 1.25 }
.weight { min-height: 2rem }

.jumps { display: grid; grid-template-columns: repeat(auto-fill, 2.25rem); gap: 0.5rem }
.jump {
  position: relative;
  display: grid;
  place-items: center;
  height: 2.25rem;
  border-radius: var(--radius);
  background: var(--tone);
  color: var(--card);
  font-weight: 600;
}
.jump.tone-none { box-shadow: inset 0 0 0 1px var(--input); background: none; color: var(--muted-foreground) }
.jump[aria-current] { outline: 2px solid var(--foreground); outline-offset: 2px }
.jump.double::after {
  content: "×2";
  position: absolute;
  top: -0.45rem;
  right: -0.4rem;
  padding-inline: 0.2rem;
  border-radius: 0.5rem;
  background: var(--gold);
  color: #2b2200;
  font-size: 0.65rem;
  line-height: 1.5;
}
