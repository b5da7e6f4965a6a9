@import "stet/look";

@palette { color: #1f6b5e; gray: warm }

:root {
  --font-heading: "Iowan Old Style", "Palatino Linotype", Georgia, "DejaVu Serif", serif;
  --font-code: ui-monospace, "DejaVu Sans Mono", Menlo, Consolas, monospace;
  --paper: light-dark(#f6f2e9, #151412);

  /* Each part of a code has its color wherever it's shown. */
  --place: light-dark(#14548c, #8cc2f2);
  --date: light-dark(#a8430f, #f5b083);
  --serial: light-dark(#6b35a6, #cfaef5);
  --check: light-dark(#14683f, #86d6aa);
}

body { background: var(--paper) }

.place { color: var(--place) }
.date { color: var(--date) }
.serial { color: var(--serial) }
.check { color: var(--check) }

/* labels.stet counts on this width for each character. */
.code { font-family: var(--font-code); font-weight: 700; white-space: pre }
.code > span { display: inline-block; width: 0.62em; text-align: center }
.code .separator { opacity: 0.55 }
.code .changed { border-radius: 0.15em; background: var(--destructive-fill); color: #fff }

.screen { max-width: 92rem; margin-inline: auto; padding: 0 1.25rem 2rem }

.masthead { display: flex; align-items: center; gap: 0.75rem; padding-block: 0.9rem }
.masthead > svg { flex: none; width: 1.9rem; height: 1.9rem; color: var(--primary-text) }
.masthead hgroup { flex: 1; margin: 0 }
.masthead h1 { font-size: 1.35rem; line-height: 1.2 }
.masthead p { margin: 0; color: var(--muted-foreground); font-size: 0.875rem }

.bench {
  display: grid;
  grid-template: "controls stage" auto "controls tools" 1fr / 22.5rem minmax(0, 1fr);
  gap: 1rem 1.25rem;
  align-items: start;
  padding: 0;
}

.stage {
  grid-area: stage;
  display: grid;
  grid-template-columns: minmax(0, 1fr) minmax(0, 1fr);
  overflow: hidden;
  border: 1px solid var(--border);
  border-radius: 0.75rem;
  background: var(--card);
}

.tools {
  grid-area: tools;
  min-height: 24rem;
  border: 1px solid var(--border);
  border-radius: 0.75rem;
  background: var(--card);
}

.tools > [role="tablist"] { padding: 0.25rem 1.25rem 0 }
.tools > [role="tabpanel"] { margin: 0; padding: 1.25rem }

/* What a tab shows: sections that each have a heading, a line about it, and sometimes buttons. */
.tool { display: grid; grid-template-columns: minmax(0, 1fr); gap: 1rem }
.tool > header { display: flex; flex-wrap: wrap; align-items: end; justify-content: space-between; gap: 0.75rem 1.5rem; margin: 0 }
.tool > header hgroup { flex: 1 1 20rem; margin: 0 }
.tool > header h2 { font-size: 1.1rem }
.tool > header p { max-width: 46rem; color: var(--muted-foreground); font-size: 0.875rem }
.tool + .tool { margin-top: 2rem }

/* What becomes of a misreading. These differ in lightness as well as in hue. */
.caught { background: light-dark(#a5d6bf, #24594a); color: light-dark(#123f2d, #cdeedd) }
.names_nothing { background: light-dark(#f3c765, #8a6a1c); color: light-dark(#4a3403, #fff3d1) }
.passes { background: light-dark(#c1281e, #e0493e); color: #fff }

@media (max-width: 70rem) {
  .stage { grid-template-columns: minmax(0, 1fr) }
}

@media (max-width: 56rem) {
  .screen { padding-inline: 0.75rem }
  .bench { grid-template: "stage" "controls" "tools" / minmax(0, 1fr) }
}

@media (max-width: 40rem) {
  .masthead { gap: 0.25rem }
  .masthead h1 { font-size: 1.05rem }
  .masthead > svg, .masthead p { display: none }
  .masthead button span { position: absolute; clip-path: inset(50%); width: 1px; overflow: hidden }
  .tools > [role="tablist"] { flex-wrap: wrap; row-gap: 0; padding-inline: 1rem }
  .tools > [role="tabpanel"] { padding: 1rem }
}

@page a4 { size: A4; margin: 0 }
@page letter { size: letter; margin: 0 }

/* Only the open tab is printed. */
@media print {
  body { background: none }
  .masthead, .stage, .controls, .screen-only, [role="tablist"] { display: none !important }

  .screen, .bench, .tools, .tools > [role="tabpanel"], .tool {
    display: block;
    max-width: none;
    min-height: 0;
    margin: 0;
    padding: 0;
    border: 0;
  }
}
