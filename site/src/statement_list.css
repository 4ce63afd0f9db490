.statement-row { padding-block: 0.4rem }
.rewording { flex: 1; padding-block: 0.5rem }
.audiences { display: flex; flex-flow: row wrap; gap: 0.5rem 1.25rem; min-width: 0 }
.audiences label { margin: 0; overflow-wrap: anywhere }
.audiences small { flex-basis: 100% }
