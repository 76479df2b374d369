.paper { position: relative; display: grid; grid-template-columns: minmax(0, 1fr); min-height: 100% }

/* The layers and the textarea have to wrap their text in exactly the same way. */
.paper :global(.layer), textarea {
  grid-area: 1 / 1;
  margin: 0;
  padding: 1.75rem clamp(1.1rem, 4vw, 3.25rem) 3rem;
  border: 0;
  font: 1.15rem / 2rem var(--font-writing);
  font-kerning: none;
  font-variant-ligatures: none;
  letter-spacing: normal;
  overflow-wrap: break-word;
  tab-size: 4;
  text-rendering: auto;
  text-wrap: wrap;
  white-space: pre-wrap;
  word-spacing: .08em;
}

textarea {
  position: absolute;
  inset: 0;
  width: 100%;
  height: 100%;
  max-height: none;
  overflow: hidden;
  border-radius: 0;
  outline: none;
  background: none;
  box-shadow: none;
  caret-color: var(--primary-text);
  field-sizing: fixed;
  resize: none;
}

textarea::selection { background: color-mix(in srgb, var(--ring) 22%, transparent); color: var(--foreground) }

/* Whatever is typed replaces a placeholder, so its outline says enough. */
.paper:has(:global(.active.unfilled)) textarea::selection { background: transparent }
