.editor { width: min(62rem, 100vw - 1.5rem); max-width: none }

form { display: grid; grid-template-columns: minmax(0, 6fr) minmax(0, 5fr); gap: 1rem 1.5rem; max-width: none }
form > h2, form > footer, .full { grid-column: 1 / -1 }

.fields { display: grid; grid-template-columns: 8rem minmax(0, 1fr); align-content: start; gap: .75rem }
textarea { min-height: 14rem; max-height: 45dvh; line-height: 1.6 }

.outcome { padding: 1rem 1.25rem; border-radius: 12px; background: color-mix(in srgb, var(--desk) 60%, transparent) }
.outcome h3 { margin: 0 0 .6rem; color: var(--muted-foreground); font-size: .8125rem; font-weight: 500 }

.loop { display: grid; justify-items: center; gap: 1rem; padding-block: 1rem; text-align: center }
.loop strong { color: var(--destructive); font-size: 1rem }
.loop p { max-width: 18rem; margin: 0; color: var(--muted-foreground) }
.loop ol { position: relative; margin: 0; padding: 0 2rem; list-style: none }
.loop li { position: relative; display: grid; justify-items: center; margin: 0 }
.loop small { display: flex; align-items: center; gap: .2rem; padding-block: .7rem; color: var(--destructive) }
.loop code { font-size: 1rem }

/* This line joins the chain's end to its start. */
.loop ol::before {
  content: "";
  position: absolute;
  inset: .85rem 50% .85rem 0;
  border: 2px dashed var(--destructive);
  border-right: 0;
  border-radius: 1.5rem 0 0 1.5rem;
}

@media (max-width: 46rem) {
  form { grid-template-columns: minmax(0, 1fr) }
}
