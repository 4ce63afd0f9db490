.card.quiz { --gap: 1.25rem; padding: clamp(1rem, 3vw, 2rem) }

/* Most statements fit this height, so the choices stay under the pointer from one to the next. */
.asked { --gap: 0.5rem; min-height: 9rem; align-content: start }
.asked :global(.statement p) { font-size: clamp(1.3rem, 2.6vw, 1.8rem); line-height: 1.25 }
