@import "stet/look";

@palette { color: #17756f; gray: warm; buttons: ink }

:root {
  --background: light-dark(#f6f3ec, #171614);
  --card: light-dark(#fffefb, #201f1c);
  --font-heading: "Iowan Old Style", Charter, Georgia, serif;
  --font-size: 14px;
  --radius: 6px;

  --surviving: light-dark(#17756f, #4dbfb3);
  --undone: light-dark(#cc4429, #ff8466);
  --overwritten: light-dark(#e9ad35, #f2c95c);
  --deleted: light-dark(#8257c9, #b596f5);
  --on-fate: light-dark(#fff, #171614);
}

/* Whatever shows a fate takes its color from --fate, and writes on it in --on-fate. */
.fate-surviving { --fate: var(--surviving) }
.fate-undone { --fate: var(--undone) }
.fate-overwritten { --fate: var(--overwritten); --on-fate: #171614 }
.fate-deleted { --fate: var(--deleted) }
.fate-none { --fate: light-dark(#dedad0, #45423c); --on-fate: var(--foreground) }

h1, h2, h3 { margin: 0; font-family: var(--font-heading) }

main {
  display: grid;
  grid-template-columns: minmax(0, 1fr);
  gap: 1.1rem;
  max-width: 1680px;
  margin-inline: auto;
  padding: 0.75rem clamp(0.75rem, 2vw, 2rem) 2rem;
}

.panel {
  min-width: 0;
  overflow: clip;
  border: 1px solid var(--border);
  border-radius: 10px;
  background: var(--card);
}

.panel > header {
  display: flex;
  flex-wrap: wrap;
  gap: 0.4rem 0.75rem;
  align-items: center;
  min-height: 3rem;
  padding: 0.45rem 0.9rem;
  border-bottom: 1px solid var(--border);
}

.panel > header h2 { font-size: 1.1rem; overflow-wrap: anywhere }
.panel > header label { font-size: 0.8125rem; font-weight: 400 }
.panel > header p { flex: 1 1 10rem; margin: 0; color: var(--muted-foreground); font-size: 0.8125rem }

/* These fit extra/data_table into a panel. */
.findings { max-height: 27rem; margin-inline: 0; padding-inline: 0; border: 0; border-radius: 0; --row-background: var(--card) }
.findings .tally-bar { min-width: 6rem; --surviving-opacity: 0.3 }
.findings tr:has(.row-link) td { height: auto; padding-block: 0.45rem }
.findings td:first-child { overflow-wrap: anywhere }

/* Up to this width each row is a card, in which any cell may begin a line. */
@media (width <= 768px) {
  .findings :is(tr, .table-order) { padding-inline: 0.9rem }
}

@media (width > 768px) {
  .findings tr > :first-child { padding-inline-start: 0.9rem }
  .findings tr > :last-child { padding-inline-end: 0.9rem }
  .tools .findings tr > :nth-child(3) { padding-inline-start: 0.9rem }
}

.whole-page { min-height: 100dvh }
.whole-page.dropping { outline: 3px dashed var(--surviving); outline-offset: -6px }
