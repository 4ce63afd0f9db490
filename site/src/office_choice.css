.office-choice { --gap: 0.5rem }
.office-choice h2 { overflow-wrap: anywhere }
.office-choice button { width: 100%; height: auto; padding-block: 0.5rem; white-space: normal }
