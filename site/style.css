@import "stet/look";

/* The build works out the page's colors from this one, a Brazilian green. */
@palette { color: #0b7a4b; gray: warm }

.sign-in { width: 100%; max-width: 24rem; margin-inline: auto }
.signed-out { visibility: hidden }
.sign-in-again { width: 26rem; border: 0; background: none; box-shadow: none }
.sign-in-again[open] { display: grid; gap: 1rem }
.sign-in-again > .row { order: -1 }
.sign-in-again::backdrop { background: var(--background) }
fieldset[name=code] { display: contents }

:root {
  --font-size: 15px;
  --font-heading: "Iowan Old Style", Charter, "Bitstream Charter", "Sitka Text", Cambria, Georgia, serif;
}

/* Text that someone has typed keeps its line breaks, and can't widen the page. */
.prose { max-width: 70ch; white-space: pre-line; overflow-wrap: anywhere }
.lead { font-size: 1.05rem; line-height: 1.6 }

.eyebrow {
  display: block;
  color: var(--primary-text);
  font-size: 0.75rem;
  font-weight: 650;
  letter-spacing: 0.06em;
  text-transform: uppercase;
}

.statement { min-width: 0; overflow-wrap: anywhere }
.statement p { margin: 0; font-family: var(--font-heading); font-size: 1.15rem; line-height: 1.35 }

.ordinal {
  display: grid;
  flex: none;
  place-items: center;
  width: 2rem;
  height: 2rem;
  border-radius: 50%;
  background: var(--secondary);
  font-weight: 600;
}
