.across { --ink: var(--across); }
.along { --ink: var(--along); }
h2, b { color: var(--ink); }

dl { display: grid; gap: 4px; margin: 0; }
dl > div { display: flex; flex-wrap: wrap; justify-content: space-between; column-gap: 12px; }
dt { color: var(--muted-foreground); }
dd { margin: 0; font-variant-numeric: tabular-nums; }
