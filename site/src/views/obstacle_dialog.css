.name { display: grid; gap: 4px; }
.name label { font-size: 0.875rem; font-weight: 500; }

.fields { display: grid; grid-template-columns: repeat(2, minmax(0, 1fr)); gap: 12px; align-items: start; }
.fields .alert { grid-column: 1 / -1; }
