.jumps { display: grid; grid-template-columns: repeat(auto-fill, 2.25rem); gap: 0.5rem }
.jump {
  position: relative;
  display: grid;
  place-items: center;
  height: 2.25rem;
  border-radius: var(--radius);
  background: var(--tone);
  color: var(--card);
  font-weight: 600;
}
.jump.tone-none {
  box-shadow: inset 0 0 0 1px var(--input);
  background: none;
  color: var(--muted-foreground);
}
.jump[aria-current] { outline: 2px solid var(--foreground); outline-offset: 2px }
.jump.double::after {
  content: "×2";
  position: absolute;
  top: -0.45rem;
  right: -0.4rem;
  padding-inline: 0.2rem;
  border-radius: 0.5rem;
  background: var(--gold);
  color: var(--on-gold);
  font-size: 0.65rem;
  line-height: 1.5;
}
