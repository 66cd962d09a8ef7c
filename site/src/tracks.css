h2 { margin-inline-end: auto; }
p, .key { color: var(--muted-foreground); }
.key::before { content: "● "; color: var(--care); }

/* The padding holds the labels, which are drawn outside the picture's own box. */
.chart { padding: 0.9rem 0 2.6rem 3.1rem; }
svg { display: block; width: 100%; height: 17rem; overflow: visible; }

line { stroke: var(--line); }
text { dominant-baseline: central; fill: var(--muted-foreground); font-size: 11px; }
.column-day, .column-date, .month { text-anchor: middle; }
.column-day { font-size: 10px; }
.month { fill: var(--foreground); font-weight: 700; }
.new-month { stroke: var(--muted-foreground); stroke-dasharray: 2 3; }
.row-time { text-anchor: end; }

rect { shape-rendering: crispEdges; }
.weekend { fill: var(--line); opacity: 0.35; }
.band { fill: var(--care); opacity: 0.24; }
.print { fill: var(--care); }

/* The chart is narrow here too, since the clock has only just come beside it. */
@media (min-width: 60rem) and (max-width: 66rem) {
  .minor .column-day { display: none; }
}

@media (max-width: 36rem) {
  .minor { display: none; }
  .print { r: 2.5px; }
}
