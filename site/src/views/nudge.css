.nudge {
  display: grid;
  grid-template-columns: auto 1fr;
  gap: .6rem;
  margin-top: 1.25rem;
  padding: .9rem;
  border: 1px solid color-mix(in srgb, var(--warning-mark) 40%, transparent);
  border-radius: 12px;
  background: var(--warning-soft);
  color: var(--warning);
}

p { margin: 0; color: var(--foreground); font-size: .875rem; line-height: 1.4 }
button { grid-column: 2; justify-self: start; border: 1px solid var(--border); background: var(--page) }
