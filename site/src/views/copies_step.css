.readers :global([role="tablist"]) {
  display: grid;
  grid-template-columns: repeat(auto-fit, minmax(min(12rem, 100%), 1fr));
  gap: 0.5rem;
  border: 0;
  box-shadow: none;
}

.readers :global([role="tab"]) {
  display: grid;
  justify-content: start;
  gap: 0.1rem;
  height: auto;
  margin: 0;
  padding: 0.7rem 0.9rem;
  border: 1px solid var(--border);
  border-radius: var(--radius);
  box-shadow: none;
  text-align: start;
}

.readers :global([aria-selected="true"]) {
  border-color: var(--foreground);
  background: color-mix(in srgb, var(--hi-vis) 18%, transparent);
}

.readers span { display: flex; align-items: center; gap: 0.4rem; font-weight: 700 }
.caution { flex: 1 1 18rem }
.download-name { flex-basis: 100%; overflow-wrap: anywhere; text-align: end }

@media (max-width: 40rem) {
  .download-name { text-align: start }
}

.tray {
  margin: 0;
  padding: clamp(0.4rem, 2vw, 1.5rem);
  border-radius: var(--radius);
  background: var(--desk);
}
