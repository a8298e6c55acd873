.slider { display: grid; grid-template-columns: 1fr auto; align-items: center; padding-top: 6px; border-top: 1px solid var(--border); }
.slider label { font-size: 0.875rem; }
.slider input { position: relative; grid-area: 2 / 1 / 3 / -1; width: 100%; }
.slider .hint { grid-column: 1 / -1; }
.slider .hint:empty { display: none; }

/* The middle of the thumb stops half a thumb short of each end. */
.blocked { grid-area: 2 / 1 / 3 / -1; justify-self: center; width: calc(100% - 16px); height: 14px; overflow: visible; }
.blocked rect { fill: var(--refused); fill-opacity: 0.35; stroke: var(--refused); vector-effect: non-scaling-stroke; }
