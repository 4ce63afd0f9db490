.statement-row { display: flex; flex: 1; align-items: center; gap: 0.25rem; min-width: 0 }
.statement-row > :global(:first-child) { flex: 1 }
.rewording { flex: 1; padding-block: 0.5rem }
