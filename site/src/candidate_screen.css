.candidate h2 { flex: 1 1 10rem; margin: 0; font-size: 1.6rem; overflow-wrap: anywhere }
.standing-for { display: block; font-family: var(--font-sans); font-size: 1rem; font-weight: 450 }

.comparison { display: grid; gap: 1rem 2.5rem; grid-template-columns: minmax(0, 1fr) }
@media (width >= 48rem) { .comparison { grid-template-columns: minmax(0, 1fr) 16rem } }

.gap { display: grid; align-content: start; gap: 0.5rem; text-align: center }
.points { color: var(--muted-foreground); font-size: 0.9rem; font-weight: 550 }

.track { display: grid; grid-template-columns: repeat(5, 1fr); gap: 2px }
.stop { display: grid; grid-template-rows: 1.6rem 0.5rem 2rem; justify-items: center; gap: 0.25rem }
.stop::before {
  content: "";
  grid-row: 2;
  width: 100%;
  border-radius: 0.25rem;
  background: color-mix(in oklab, var(--tone) 25%, var(--card));
}
.stop.taken::before { background: var(--tone) }
.stop .you { grid-row: 1 }
.stop > :global(.avatar) { grid-row: 3 }
