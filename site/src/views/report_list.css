strong { color: var(--severity) }

/* On a narrower screen the rows are cards, which have no columns and no shading. */
@media (width > 48rem) {
  section :global(tr > :first-child) { padding-inline-start: 0.75rem }
}
