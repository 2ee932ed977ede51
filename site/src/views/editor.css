h1 { margin-top: 0.25rem; font-size: clamp(1.4rem, 3vw, 1.9rem); overflow-wrap: anywhere }
h2 { margin-bottom: 0.25rem; font-size: 1.3rem; outline: none }

.back {
  display: inline-flex;
  align-items: center;
  gap: 0.3rem;
  color: var(--muted-foreground);
  text-decoration: none;
}

.steps :global([role="tab"]) { min-height: 2.75rem; font-weight: 600 }

.count {
  min-width: 1.3rem;
  padding-inline: 0.3rem;
  border-radius: 1rem;
  background: var(--hi-vis);
  color: var(--ink);
  font-size: 0.8rem;
  line-height: 1.3rem;
}

.workspace {
  display: grid;
  grid-template-columns: minmax(0, 1fr) 20rem;
  align-items: start;
  gap: 1.25rem;
}

.step { display: grid; grid-template-columns: minmax(0, 1fr); gap: 1.4rem; margin: 0 }
footer { padding-top: 1.25rem; border-top: 1px solid var(--border); text-align: end }

@media (max-width: 60rem) {
  .workspace { grid-template-columns: minmax(0, 1fr) }
  .steps :global([role="tablist"]) { flex-wrap: wrap; row-gap: 0 }
}
