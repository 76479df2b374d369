/* A mark takes no room of its own, since it has to line up with the textarea's text above it. */
.blank {
  padding: 0;
  border-radius: 3px;
  background: var(--tint);
  box-shadow: 0 0 0 1.5px var(--tint);
  color: inherit;
  -webkit-box-decoration-break: clone;
  box-decoration-break: clone;
  transition: box-shadow .12s;
}

.tint-1 { --hue: 165 }
.tint-2 { --hue: 25 }
.tint-3 { --hue: 90 }
.tint-4 { --hue: 245 }
.tint-5 { --hue: 330 }
.tint-6 { --hue: 125 }

.blank {
  --tint: light-dark(oklch(.93 .06 var(--hue)), oklch(.37 .06 var(--hue)));
  --edge: light-dark(oklch(.55 .12 var(--hue)), oklch(.78 .11 var(--hue)));
}

.date { --tint: var(--accent); --edge: var(--input) }
.emptied { box-shadow: 0 0 0 1.5px var(--edge) }
.linked { box-shadow: 0 0 0 1.5px var(--tint), 0 2px 0 1.5px var(--edge) }
.active { box-shadow: 0 0 0 1px var(--tint), 0 0 0 2.5px var(--edge) }
