.tools { display: flex; align-items: center; gap: .25rem; padding: .5rem .75rem .5rem 1.25rem; border-bottom: 1px solid var(--border) }
.tools > span { flex: 1; font-size: .875rem; white-space: nowrap }
.tools .primary { margin-inline-start: .4rem }
