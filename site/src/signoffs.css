ul { display: grid; gap: 0.7rem; margin: 0; padding: 0; list-style: none }
li { display: grid; grid-template-columns: auto minmax(0, 1fr); gap: 0.5rem; margin: 0 }
.signoff { overflow-wrap: anywhere }
