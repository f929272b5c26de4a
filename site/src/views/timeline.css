#chart {
  display: block;
  width: 100%;
  height: 340px;
  cursor: grab;
  touch-action: pan-y;
  user-select: none;
}

#chart:active { cursor: grabbing }

.zoom { display: flex; border: 1px solid var(--border); border-radius: var(--radius) }
.spotlit { flex: 1; min-width: 0 }
