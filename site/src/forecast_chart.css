figure { container-type: inline-size; display: block; min-width: 0; margin: 0; padding: 1.25rem 0.5rem 0 2.25rem }
.plot { display: block; width: 100%; height: 11rem; overflow: visible; font-size: 0.75rem }
text { fill: var(--muted-foreground) }

/* Beside the verdict, the chart can be so narrow that a month's date runs into an end's.
   `clearance_when_narrow`, in forecast_chart.stet, says which dates those are. */
@container (width < 32rem) { .near-end { display: none } }

.rule { stroke: var(--border) }
.today { stroke: var(--muted-foreground) }
.in-barn { fill: var(--bales-reserved); opacity: 0.7 }
.gap { fill: var(--destructive); opacity: 0.1 }
.pace { stroke: var(--foreground); stroke-width: 2; stroke-dasharray: 5 5 }
.stretched { overflow: visible }
polyline { fill: none; vector-effect: non-scaling-stroke }
.outcome { fill: var(--success-mark); stroke: var(--card); stroke-width: 2 }
.outcome.short { fill: var(--destructive) }

figcaption { display: flex; flex-wrap: wrap; gap: 0.25rem 1.25rem; margin-top: 2.25rem; color: var(--muted-foreground); font-size: 0.8125rem }
.key-area, .key-line { display: inline-block; width: 1rem; margin-inline-end: 0.4rem; vertical-align: middle }
.key-area { height: 0.65rem; border-radius: 2px; background: var(--bales-reserved); opacity: 0.7 }
.key-line { border-top: 2px dashed var(--foreground) }
