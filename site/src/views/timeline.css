#chart {
  display: block;
  width: 100%;
  height: 340px;
  cursor: grab;
  touch-action: pan-y;
  user-select: none;
}

#chart:active { cursor: grabbing }

.zoom { display: flex; border: 1px solid var(--border); border-radius: var(--radius) }

/* It takes the same room as the hint that it replaces, so the controls stay where they are. */
.spotlit { flex: 1 1 10rem; min-width: 0 }
.spotlit button { max-width: 100% }
.spotlit span { overflow: hidden; text-overflow: ellipsis }
