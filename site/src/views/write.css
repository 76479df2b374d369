.write {
  display: grid;
  grid-template: "drafts sheet aside" minmax(0, 1fr) / minmax(11rem, 15rem) minmax(24rem, 48rem) minmax(12rem, 16rem);
  justify-content: center;
  gap: 1.5rem;
  height: 100%;
  padding: .5rem 1.5rem 1.5rem;
}

.sheet-frame {
  display: flex;
  flex-direction: column;
  grid-area: sheet;
  min-width: 0;
  overflow: hidden;
}

.sheet-frame:focus-within { border-color: color-mix(in srgb, var(--ring) 45%, var(--border)) }
.scroller { flex: 1; min-height: 0; overflow-y: auto }

aside { grid-area: aside; overflow-y: auto; padding: .75rem .25rem }
aside h2 { margin: 0 0 .4rem; font-size: .95rem }
aside p { margin: 0; font-size: .875rem; line-height: 1.7 }
aside ul { display: grid; gap: 2px; margin: .75rem 0; padding: 0; list-style: none }

aside li button { display: flex; align-items: center; justify-content: start; gap: .6rem; width: 100%; padding: .45rem .4rem; border-radius: 8px }
aside li button:hover { background: var(--accent) }
aside li code { flex: none; max-width: 60% }

@media (max-width: 56rem) {
  .write { grid-template: "sheet" 72dvh "aside" auto "drafts" auto / minmax(0, 1fr); gap: .75rem; height: auto; padding: .25rem .75rem 1rem }
}
