.progress { display: flex; align-items: center; gap: 0.5rem; font-weight: 600 }

.capitals {
  padding: 0.8rem 1rem;
  border-radius: var(--radius);
  background: var(--desk);
  overflow-wrap: anywhere;
}

dl {
  display: grid;
  grid-template-columns: 5.5rem minmax(0, 1fr);
  align-items: baseline;
  gap: 0.7rem;
  margin: 0;
}

dd { margin: 0; font: 1.07rem/1.7 var(--font-document); overflow-wrap: anywhere }
dd :global(.floating-panel) { font: var(--font-size) / 1.4 var(--font-sans) }

.highlight {
  display: inline;
  width: auto;
  padding: 0 0.25em;
  border-radius: 4px;
  background: var(--tint, var(--desk));
  color: var(--tinted-text, inherit);
  font: inherit;
  line-height: 1.4;
  cursor: pointer;
}

.highlight[data-open] {
  background: var(--hi-vis);
  color: var(--ink);
  text-decoration: underline dotted;
}

@media (max-width: 40rem) {
  dl { grid-template-columns: minmax(0, 1fr); gap: 0.3rem }
}
