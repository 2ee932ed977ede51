small { display: block; margin-block: 0.4rem }

.hazards {
  display: grid;
  grid-template-columns: repeat(auto-fit, minmax(min(17rem, 100%), 1fr));
  gap: 0.5rem;
  width: 100%;
}

.hazards label {
  width: auto;
  padding: 0.75rem;
  border: 1px solid var(--border);
  border-radius: var(--radius);
}

.hazards label:has(:checked) {
  border-color: var(--hi-vis);
  background: color-mix(in srgb, var(--hi-vis) 16%, transparent);
}
