.address { display: block; overflow-wrap: anywhere }
.member-first { display: block; max-width: 18rem; white-space: normal }
.cut-short { display: block; max-width: 18rem; padding: 0.3rem 0.5rem; white-space: normal }

/* One that can't be picked says why, so it isn't dimmed. The combobox draws this element. */
:global(.suggestion[aria-disabled]) { padding-block: 0.3rem; opacity: 1 }
