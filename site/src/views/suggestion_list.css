.screen { outline: none }

article { display: grid; grid-template-columns: repeat(auto-fit, minmax(min(22rem, 100%), 1fr)); overflow: hidden }
article > div { display: flex; flex-direction: column; gap: .9rem; padding: 1.25rem 1.5rem }

h3 { display: grid; gap: .2rem; margin: 0 0 .35rem; font: 700 1.3rem var(--font-writing) }
h3 small { color: var(--muted-foreground); font: 400 .875rem var(--font-sans) }
.proposed .row { margin-top: auto; padding-top: .25rem }

.evidence { background: color-mix(in srgb, var(--desk) 45%, transparent) }
h4 { display: flex; align-items: center; gap: .4rem; margin: 0; color: var(--primary-text); font-size: .875rem; font-weight: 500 }

.sources { max-height: 7rem; margin: -3px; padding: 3px; overflow-y: auto }
.sources span { max-width: 11rem; overflow: hidden; text-overflow: ellipsis; white-space: nowrap }
.sources [aria-pressed=true] { background: var(--selected); box-shadow: inset 0 0 0 1.5px var(--ring); color: var(--primary-text) }
