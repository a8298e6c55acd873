.name { display: grid; gap: 4px; }
.name label { font-size: 0.875rem; font-weight: 500; }
.name small { color: var(--refused); font-size: 0.78rem; }
.name small:empty { display: none; }

.fields { display: grid; grid-template-columns: repeat(2, minmax(0, 1fr)); gap: 12px; align-items: start; }
.fields .alert { grid-column: 1 / -1; }
