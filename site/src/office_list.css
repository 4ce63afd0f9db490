.office-row { display: flex; flex: 1; align-items: center; gap: 0.25rem; min-width: 0 }
.office-row > :global(:first-child) { flex: 1; font-weight: 550 }
.office-editor { flex: 1; padding-block: 0.5rem }
