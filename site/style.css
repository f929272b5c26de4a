@import "stet/look";

@palette { color: #17756f; gray: warm; buttons: ink }

:root {
  --background: light-dark(#f6f3ec, #171614);
  --card: light-dark(#fffefb, #201f1c);
  --font-heading: "Iowan Old Style", Charter, Georgia, serif;
  --font-size: 14px;
  --radius: 6px;

  --surviving: light-dark(#17756f, #4dbfb3);
  --undone: light-dark(#cc4429, #ff8466);
  --overwritten: light-dark(#e9ad35, #f2c95c);
  --deleted: light-dark(#8257c9, #b596f5);
  --on-fate: light-dark(#fff, #171614);
}

/* Whatever shows a fate takes its color from --fate, and writes on it in --on-fate. */
.fate-surviving { --fate: var(--surviving) }
.fate-undone { --fate: var(--undone) }
.fate-overwritten { --fate: var(--overwritten); --on-fate: #171614 }
.fate-deleted { --fate: var(--deleted) }

main {
  display: grid;
  grid-template-columns: minmax(0, 1fr);
  gap: 1.1rem;
  max-width: 1680px;
  margin-inline: auto;
  padding: 0.75rem clamp(0.75rem, 2vw, 2rem) 2rem;
}
