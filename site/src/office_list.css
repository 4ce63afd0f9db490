.office-row > :global(:first-child) { font-weight: 550 }
.office-editor { flex: 1; padding-block: 0.5rem }
