small { color: var(--muted-foreground); font-size: 0.78rem; line-height: 1.3; }
small:empty { display: none; }
small.problem { color: var(--refused); }
