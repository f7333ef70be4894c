@import "stet/look";

/* The red of a painter's seal, on a table of dark slate. */
@palette { color: #c4492f; gray: neutral }

:root {
  --font-heading: "Iowan Old Style", "Palatino Linotype", Palatino, Georgia, "Liberation Serif", serif;
  --radius: 6px;
  --slate: #1f2226;
  --panel: #282c31;
  --paper: #f6f1e5;
}

body { background: var(--slate) }

.studio {
  display: grid;
  grid-template: "header aside" auto "main aside" minmax(0, 1fr) / minmax(0, 1fr) 320px;
  height: 100dvh;
  background: var(--slate);
}

.studio > header {
  grid-area: header;
  display: flex;
  flex-wrap: wrap;
  align-items: center;
  justify-content: space-between;
  gap: 4px 16px;
  padding: 10px 20px;
}

/* A warning takes the title's place, and some of the header's padding. */
.title { flex: auto; display: grid; align-items: center; margin-block: -2px }
.title > * { grid-area: 1 / 1 }
.title:has(p) h1 { opacity: 0 }

h1 { margin: 0; font-size: 1.4rem; font-weight: 400; letter-spacing: 0.01em; color: var(--paper) }

.desk { display: contents }

/* The paper is as large as will fit, with the caption and the scrap below it. */
main {
  grid-area: main;
  container-type: size;
  display: grid;
  place-content: center;
  margin: 0 20px 16px;
}

main > * { width: min(100cqw, (100cqh - 70px) / (1 / var(--aspect) + 1 / 12)) }

aside {
  --button: #383d44;
  grid-area: aside;
  display: flex;
  flex-direction: column;
  gap: 12px;
  padding: 16px;
  overflow-y: auto;
  background: var(--panel);
}

fieldset { display: grid; gap: 6px; min-width: 0; margin: 0; padding: 0; border: 0 }
legend { margin-bottom: 5px; padding: 0; font-size: 0.8rem; font-weight: 500; color: var(--muted-foreground) }

.slider { display: grid; grid-template-columns: 3rem 1fr 2.4rem; align-items: center; gap: 8px }
.slider input { width: 100%; min-width: 0 }
.slider input + span { text-align: right; font-variant-numeric: tabular-nums }

/* This keeps every control in sight on a small laptop. */
@media (orientation: landscape) and (height < 830px) {
  aside { gap: 6px; padding-block: 8px }
}

@media (orientation: landscape) and (640px <= height < 770px) {
  #tip { justify-self: center; width: auto; height: calc(100dvh - 540px) }
}

/* An upright phone or tablet has the controls under the paper, with the quickest of them first. */
@media (orientation: portrait), (width < 640px) {
  .studio { display: flex; flex-direction: column }
  .studio > header { justify-content: center; padding: 8px 12px 4px; text-align: center }

  /* The header doesn't scroll, so a warning there stays in sight and covers nothing. */
  .desk { display: block; overflow-y: auto }
  main { container-type: normal; display: block; margin: 0 12px 12px }
  main > * { width: min(100%, 62dvh * var(--aspect)); margin-inline: auto }

  aside {
    display: grid;
    grid-template-columns: repeat(auto-fit, minmax(280px, 1fr));
    align-items: start;
    gap: 14px 28px;
  }

  aside > fieldset:first-of-type { order: -1; grid-column: 1 / -1 }
  aside > figure { grid-row: span 6 }
}

/* A phone on its side has no room for the scrap. */
@media (orientation: landscape) and (width >= 640px) and (height < 520px) {
  .studio { grid-template-columns: minmax(0, 1fr) 290px }
  .studio > header { padding-block: 4px }
  h1 { font-size: 1.05rem }
  main { margin-bottom: 0 }
  main > * { width: min(100cqw, (100cqh - 48px) * var(--aspect)) }
  main > figure { display: none }
}

/* The help's keys go in two columns, so that it all fits. */
dialog { width: 44rem; max-width: calc(100vw - 32px) }

@media (width >= 640px) {
  dialog dl.wide-only { display: block; columns: 2; column-gap: 32px }
  dialog dl.wide-only > div { break-inside: avoid; padding-block: 2px }
}
