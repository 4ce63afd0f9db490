@import "stet/look";

/* The build works out the page's colors from this one, a Brazilian green. */
@palette { color: #0b7a4b; gray: warm }

.sign-in { width: 100%; max-width: 24rem; margin-inline: auto }
.sign-in button { width: 100% }
.signed-out { visibility: hidden }
.sign-in-again { width: 26rem; border: 0; background: none; box-shadow: none }
.sign-in-again[open] { display: grid; gap: 1rem }
.sign-in-again > .row { order: -1 }
.sign-in-again::backdrop { background: var(--background) }
fieldset[name=code] { display: contents }

:root {
  --gold: #f6c945;
  --on-gold: #2b2200;
  --font-size: 15px;
  --font-heading: "Iowan Old Style", Charter, "Bitstream Charter", "Sitka Text", Cambria, Georgia, serif;
}

/* Text that someone has typed keeps its line breaks, and can't widen the page. */
.prose { max-width: 70ch; white-space: pre-line; overflow-wrap: anywhere }
.lead { font-size: 1.05rem; line-height: 1.6 }

.eyebrow {
  display: block;
  color: var(--primary-text);
  font-size: 0.75rem;
  font-weight: 650;
  letter-spacing: 0.06em;
  text-transform: uppercase;
}

.statement { min-width: 0; overflow-wrap: anywhere }
.statement p { margin: 0; font-family: var(--font-heading); font-size: 1.15rem; line-height: 1.35 }

.ordinal {
  display: grid;
  flex: none;
  place-items: center;
  width: 2rem;
  height: 2rem;
  border-radius: 50%;
  background: var(--secondary);
  font-weight: 600;
}

/* The scale runs from rust to blue, which color-blind readers can tell apart too. */
.tone-strongly_disagree { --tone: light-dark(#a32d10, #ff9a7a) }
.tone-disagree { --tone: light-dark(#96590a, #f0b962) }
.tone-neutral { --tone: light-dark(#605d58, #bdb9b2) }
.tone-agree { --tone: light-dark(#0b6e82, #6fd0e3) }
.tone-strongly_agree { --tone: light-dark(#1c4aa8, #96b7ff) }

.question { display: flex; align-items: center; gap: 0.75rem }
.question .statement { flex: 1 }

/* A narrow column that stays in view beside the main one. On a phone, the two are stacked. */
.with-aside {
  display: grid;
  gap: 1.5rem;
  align-items: start;
  grid-template-columns: minmax(0, 1fr);
}
@media (width >= 56rem) {
  .with-aside { grid-template-columns: minmax(0, 1fr) 18rem }
  .with-aside > aside { position: sticky; top: 4.5rem; order: 1 }
}

.note { display: flex; gap: 0.5rem; color: var(--muted-foreground); font-size: 0.9rem }
.note svg { flex: none; margin-top: 0.2em }

/* A card's gap is all the spacing that its parts need. */
.card.stack { --gap: 1rem }
.card.stack > *, .card .stack > * { margin-block: 0 }
.card details { border: 0 }
.card summary { padding-block: 0; color: var(--primary-text); font-weight: 550 }
.card details[open] > summary { margin-bottom: 1rem }

.card form, form.card { max-width: none }
.card form > footer, form.card > footer { padding-top: 0; border-top: 0 }

/* Marks where the reader stands on a scale. */
.you {
  padding: 0.1rem 0.55rem;
  border-radius: 1rem;
  background: var(--foreground);
  color: var(--background);
  font-size: 0.85rem;
  font-weight: 600;
}

blockquote.prose {
  margin: 0;
  padding-inline-start: 0.85rem;
  border-inline-start: 3px solid var(--border);
  color: var(--foreground);
}

/* On a phone each person is a card, in which their address gets a whole line. */
.email { flex-basis: 100% }

/* One office's candidates. A link to it leaves its heading clear of the links that stay in view. */
.office { --gap: 0.75rem; scroll-margin-top: 6.75rem }
.office > * { margin-block: 0 }
.office > h2 { font-family: var(--font-heading); font-size: 1.5rem }
