text { fill: var(--muted-foreground); font-size: 11px }

.hatching { stroke: var(--border); stroke-width: 3 }
.gap text { text-anchor: middle }
.tick line { stroke: var(--border); opacity: 0.55 }
.day line { stroke: var(--muted-foreground); opacity: 0.55 }
.day text { fill: var(--foreground); font-size: 12px; font-weight: 600 }

.trunk { stroke: var(--foreground); stroke-width: 2 }
.stem { fill: none; stroke: var(--undone); stroke-width: 1.25 }

.column :is(rect, circle), .command rect { fill: var(--fate) }
.command text { fill: var(--on-fate) }
.command .tool { font-weight: 600 }
.command .pile { stroke: var(--fate); stroke-width: 2 }

/* Bands get their mark's round corners, and nothing under them shows at their edges. */
.banded { clip-path: inset(0 round 2.5px); shape-rendering: crispEdges }
.banded rect:first-child { fill: none }
stop { stop-color: var(--on-fate) }

.cursor { fill: none; stroke: var(--foreground); stroke-width: 1.5; pointer-events: none }
.cursor .head { fill: var(--foreground) }
.cursor .thread { stroke-dasharray: 2 3; stroke-width: 1.25 }
.future { fill: var(--card); opacity: 0.7; stroke: none }

.dimmed { opacity: 0.16 }

.bracket { cursor: pointer }
.bracket rect { fill: var(--muted-foreground) }
.bracket:is(:hover, .current) rect { fill: var(--foreground) }
.bracket text { fill: var(--card); font-size: 10px; font-weight: 600 }
