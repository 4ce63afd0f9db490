.meter { display: grid; gap: 0.25rem }
.meter small { color: var(--muted-foreground); font-size: 0.875rem }
.meter progress { width: 100% }
