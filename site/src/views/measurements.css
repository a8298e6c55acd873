.fields { display: grid; grid-template-columns: 1fr 1fr; gap: 12px; align-items: start; }
.whole-row { grid-column: 1 / -1; }
.sides { display: grid; gap: 4px; }
