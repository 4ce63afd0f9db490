.statement-row {
  display: flex;
  flex: 1;
  align-items: center;
  gap: 0.25rem;
  min-width: 0;
  padding-block: 0.4rem;
}
.statement-row > :global(:first-child) { flex: 1 }
.rewording { flex: 1; padding-block: 0.5rem }
.audiences { display: flex; flex-flow: row wrap; gap: 0.5rem 1.25rem; min-width: 0 }
.audiences label { margin: 0; overflow-wrap: anywhere }
.audiences small { flex-basis: 100% }
