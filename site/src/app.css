.stage { display: grid; grid-template-columns: minmax(0, 1.9fr) minmax(0, 1fr); gap: 1rem }
.even { grid-template-columns: minmax(0, 1.2fr) minmax(0, 1fr) }

/* Any narrower, and the ranking's columns wouldn't fit beside the struggles. */
@media (width < 1200px) {
  .even { grid-template-columns: minmax(0, 1fr) }
}

@media (width < 1000px) {
  .stage { grid-template-columns: minmax(0, 1fr) }
}
