.masthead { display: grid; gap: 0.5rem; margin-bottom: 1.5rem }
.masthead h1 { margin: 0; overflow-wrap: anywhere }

nav { display: flex; gap: 1.5rem; box-shadow: inset 0 -1px var(--border) }
nav a {
  padding-block: 0.75rem;
  border-bottom: 3px solid transparent;
  color: var(--muted-foreground);
  font-weight: 550;
  text-decoration: none;
  white-space: nowrap;
}
nav a:hover { color: var(--foreground) }
nav a[aria-current] { border-color: var(--primary); color: var(--foreground) }

.dates { gap: 0.25rem 1.25rem }
.dates:empty { display: none }
.dates span { display: inline-flex; align-items: center; gap: 0.4em }
.dates time { color: var(--foreground); font-weight: 550 }

/* On a phone the links wrap, so that none is out of sight. */
@media (width < 48rem) {
  .masthead { margin-bottom: 1rem }
  nav { flex-wrap: wrap; gap: 0.375rem; margin-top: 0.25rem; box-shadow: none }
  nav a { padding: 0.4rem 0.8rem; border: 0; border-radius: 1.2rem; background: var(--secondary) }
  nav a[aria-current] { background: var(--primary); color: var(--primary-foreground) }
}
