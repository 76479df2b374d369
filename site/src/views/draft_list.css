.drafts { display: flex; flex-direction: column; flex-wrap: nowrap; align-items: stretch; gap: .75rem; grid-area: drafts; min-height: 0; padding-top: .4rem }
.drafts > button { flex: none }
.drafts > button:first-child:not(:hover) { box-shadow: inset 0 0 0 1px var(--border); background: var(--page) }
.drafts > .ghost { color: var(--muted-foreground) }
p { margin: 0; font-size: .875rem }

ul { display: grid; grid-template-columns: minmax(0, 1fr); align-content: start; gap: 2px; margin: 0; padding: 0; overflow-y: auto; list-style: none }

li button {
  display: grid;
  grid-template-columns: minmax(0, 1fr);
  gap: .1rem;
  width: 100%;
  padding: .55rem .75rem;
  border: 1px solid transparent;
  border-radius: 10px;
  outline-offset: -2px;
  text-align: start;
}

li button:hover { background: var(--accent) }
li button[aria-current] { border-color: var(--border); background: var(--page) }
li button > * { overflow: hidden; text-overflow: ellipsis; white-space: nowrap }
span, small { color: var(--muted-foreground); font-size: .8125rem; font-weight: 400 }
small { font-size: .75rem }
