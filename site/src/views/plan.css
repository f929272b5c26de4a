.plan { display: flex; flex-direction: column }
h2 { flex: 1; font-variant-numeric: tabular-nums }
p { margin: 0; color: var(--muted-foreground); font-size: 0.8125rem }
.caption { padding: 0.6rem 0.9rem; border-top: 1px solid var(--border) }

.sheet {
  position: relative;
  flex: 1;
  min-height: 20rem;
  background: radial-gradient(var(--border) 0.75px, transparent 1px) 0 0 / 14px 14px;
}

.sheet > * { position: absolute; width: 100%; height: 100% }

/* The drawing stays under the pointer when a list of rows makes the panel taller. */
.sheet > svg { max-height: 27rem }

.figure { cursor: pointer }
svg .gone { opacity: 0.38 }
svg .picked { opacity: 1; filter: drop-shadow(0 0 0.25px var(--fate)); --extra: 0.75px }

polyline {
  fill: none;
  stroke: var(--fate);
  stroke-linecap: square;
  stroke-width: calc(var(--weight, 1px) + var(--extra, 0px));
  vector-effect: non-scaling-stroke;
  pointer-events: visibleStroke;
}

.pen-wall { --weight: 3px }
.pen-glass { --weight: 1.75px }
.pen-dashed { --weight: 0.6px; stroke-dasharray: 4 5 }
.pen-area { --weight: 0.5px; fill: var(--fate); fill-opacity: 0.09 }
.gone .pen-area { fill: none }
.gone .pen-wall { --weight: 2px }

.names { display: flex; flex-wrap: wrap; gap: 0.3rem; align-content: start; padding: 0.9rem; overflow: auto }
.names p { width: 100% }
.names button { width: auto; padding: 0.1rem 0.5rem; border: 1px solid var(--fate); border-radius: 3px; background: var(--fate); color: var(--on-fate); font-size: 0.75rem }
.names .gone { background: var(--card); color: var(--muted-foreground); text-decoration: line-through }
.names .picked { outline: 2px solid var(--foreground) }
