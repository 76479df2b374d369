.hint {
  display: flex;
  align-items: center;
  gap: .25rem;
  min-height: 3rem;
  padding: .4rem .75rem .4rem 1.25rem;
  border-top: 1px solid var(--border);
  color: var(--muted-foreground);
  font-size: .875rem;
}

.advice, p { display: flex; flex-wrap: wrap; align-items: center; gap: .1rem .9rem; min-width: 0; margin: 0 }
.advice { flex: 1; row-gap: .3rem }
.separate { display: inline-flex; align-items: center; gap: .5rem }
strong { color: var(--foreground) }
.links { display: inline-flex; align-items: center; gap: .3rem; color: var(--primary-text) }
