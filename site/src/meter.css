.meter { display: grid; gap: 0.25rem }
.meter small { color: var(--muted-foreground); font-size: 0.875rem }
.meter progress { width: 100% }

.closeness {
  display: grid;
  flex: 1 1 11rem;
  grid-template-columns: 1fr auto;
  align-items: baseline;
  gap: 0.3rem 0.5rem;
}
.closeness small { color: var(--muted-foreground) }
.closeness strong { font-size: 1.6rem; font-variant-numeric: tabular-nums; line-height: 1 }
.closeness progress { grid-column: 1 / -1; width: 100% }
@media (width >= 40rem) { .closeness { flex: 0 0 16rem } }
