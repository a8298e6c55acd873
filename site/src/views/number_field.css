.number-field { display: grid; gap: 4px; align-content: start; min-width: 0; }
label { font-size: 0.875rem; font-weight: 500; }
input { min-width: 0; font-size: 1.125rem; font-weight: 600; font-variant-numeric: tabular-nums; }
