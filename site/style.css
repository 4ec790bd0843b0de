@import "stet/look";
@import "./colors.css";

@palette { color: #cf3f1e; gray: neutral }

:root {
  --radius: 10px;
  --font-heading: ui-rounded, "Arial Rounded MT Bold", "Trebuchet MS", system-ui, sans-serif;
}

main {
  min-height: 100dvh;
  background: var(--paper);
  align-content: start;
  display: grid;
  /* The picture is as large as it can be with all of the page still in the window. */
  grid-template-columns: minmax(0, max(46rem, (100dvh - 8rem) * 1.6)) 17rem;
  justify-content: center;
  align-items: start;
  gap: 0.75rem 1.5rem;
  padding: 1rem 1.25rem;
}

main > header { grid-column: 1 / -1; display: flex; flex-wrap: wrap; align-items: baseline; gap: 0 1rem; }
main > header p { margin: 0; color: var(--muted-foreground); }
h1 { margin: 0; font-size: 1.7rem; font-weight: 800; }
h1 em { display: inline-block; color: var(--cord); font-style: normal; rotate: -4deg; }

.play { container-type: inline-size; position: relative; display: grid; gap: 0.6rem; }
.toolbar { display: flex; flex-wrap: wrap; justify-content: space-between; gap: 0.4rem; }
.group { display: flex; gap: 0.25rem; }
.options { grid-column: 1 / -1; }
.options > :first-child { margin-inline-end: auto; }
.terse span { display: none; }

.stage { overflow: hidden; border-radius: 16px; }
#campsite { display: block; width: 100%; touch-action: pinch-zoom; user-select: none; }

/* A zoom would move the picture from under a pen or a mouse that's dragging on it. */
#campsite.held { touch-action: none; }

aside { display: grid; gap: 1.4rem; }
aside h2 { margin: 0 0 0.5rem; font-size: 1rem; font-weight: 700; }

@media (max-width: 66rem) {
  /* A finger on the picture draws, so a phone on its side needs room beside it for scrolling. */
  .stage { width: min(100%, (100dvh - 4rem) * 1.6); margin-inline: auto; }
  main { grid-template-columns: minmax(0, 1fr); padding: 0.75rem 0.5rem; }
  aside { grid-template-columns: repeat(auto-fit, minmax(15rem, 1fr)); padding: 0.5rem; }
}

@container (max-width: 59rem) {
  .toolbar button { padding-inline: 0.45rem; gap: 0.25rem; font-size: 0.82rem; }
}

/* At these widths, the tools' icons would push Undo onto a row of its own. */
@container (width < 25rem) or (45rem < width < 49rem) {
  .toolbar .segmented svg { display: none; }
}

@media (max-width: 46rem) {
  .toolbar .mischief { order: 1; width: 100%; flex-wrap: wrap; gap: 0; justify-content: space-around; }
  .toolbar .mischief button { padding-inline: 0.25rem; }
  .toolbar .primary svg { display: none; }
}

@media (prefers-reduced-motion: reduce) {
  #campsite * { animation: none !important; transition: none !important; }
}
