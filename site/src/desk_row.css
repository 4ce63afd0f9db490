.desk-row { display: flex; flex: 1; align-items: center; gap: 0.25rem; min-width: 0 }
.desk-row > :global(:first-child) { flex: 1 }
