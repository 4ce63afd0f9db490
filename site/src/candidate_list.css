.address { display: block; overflow-wrap: anywhere }
.member-first { display: block }

/* One that can't be picked says why, so it isn't dimmed. */
.suggestion[aria-disabled] { padding-block: 0.3rem; opacity: 1 }
