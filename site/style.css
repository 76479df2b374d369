@import "stet/look";

@palette { color: #1f6b5c; gray: warm }

:root {
  --radius: 10px;
  --font-writing: "Iowan Old Style", Charter, "Bitstream Charter", "Sitka Text", Georgia, serif;
  --desk: light-dark(#f4f0e8, #171614);
  --page: light-dark(#fffefb, #22211e);
  --lift: 0 1px 2px #3b2f1a14, 0 10px 30px -12px #3b2f1a38;
}

body { background: var(--desk) }
kbd { border-radius: 4px; background: var(--page) }

/* The frame */

.app { display: grid; grid-template: auto minmax(0, 1fr) / minmax(0, 1fr); height: 100dvh }
.app > main { overflow-y: auto }
.app [role=tabpanel] { height: 100%; margin: 0; padding: 0; outline-offset: -2px }

.top { display: grid; grid-template-columns: 1fr auto 1fr; align-items: center; gap: 1rem; padding: .75rem 1.5rem }
.top h1 { display: flex; align-items: center; gap: .55rem; margin: 0; font: 700 1.45rem var(--font-writing) }

.logo {
  width: 2rem;
  height: 2rem;
  overflow: hidden;
  border-radius: 9px;
  background: var(--primary);
  color: var(--primary-foreground);
  font-size: 2.3rem;
  line-height: 2.9rem;
  text-align: center;
}

.screen { display: grid; grid-template-columns: minmax(0, 1fr); gap: 1.25rem; max-width: 74rem; margin-inline: auto; padding: 1.25rem clamp(.75rem, 3vw, 1.5rem) 3rem }
.screen > header { display: flex; flex-wrap: wrap; align-items: end; justify-content: space-between; gap: 1rem }
.screen h2 { font: 700 1.75rem var(--font-writing) }

@media (max-width: 40rem) {
  .top { grid-template-columns: auto auto; justify-content: space-between; padding: .5rem .75rem }
}

/* The notice of a blank that was filled in mustn't cover the hint, which has Separate. */
@media (min-width: 56rem) {
  .toasts { --toasts-inset: auto 1rem 7.5rem auto }
}

/* Parts that several screens use */

.leaf { border: 1px solid var(--border); border-radius: 14px; background: var(--page); box-shadow: var(--lift) }

.passage { margin: 0; font: 1rem / 1.65 var(--font-writing); overflow-wrap: anywhere; white-space: pre-wrap; word-spacing: .08em }

.passage .choice.unfilled::after { content: "▾"; margin-inline: .1em; font-family: var(--font-sans) }

.abbreviation {
  padding: .1rem .45rem;
  border: 1px solid color-mix(in srgb, var(--primary-text) 30%, transparent);
  border-bottom-width: 2px;
  border-radius: 6px;
  background: var(--page);
  color: var(--primary-text);
  font-size: .85rem;
  font-weight: 600;
  overflow-wrap: anywhere;
}

.floating-panel.options { min-width: 12rem }
.options [role=option] { font: 1.05rem / 1.5 var(--font-writing) }
.options [aria-selected=true] { background: var(--selected); color: var(--primary-text) }
