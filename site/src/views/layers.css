.layer { color: transparent; forced-color-adjust: none; pointer-events: none; user-select: none }

#caret { scroll-margin: 3rem }
.ready { border-radius: 3px; background: var(--selected); box-shadow: 0 0 0 2px var(--selected), 0 2px 0 2px var(--ring) }
.repeated { border-bottom: 2px dotted var(--warning-mark) }
