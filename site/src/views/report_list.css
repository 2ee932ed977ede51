strong { color: var(--severity) }

/* The gap is after the time, so a badge that wraps on a phone still lines up under it. */
.deadline { margin-inline-end: 0.25rem }
.badge { margin-block: 0.2rem }

/* On a narrower screen the rows are cards, which have no columns and no shading. */
@media (width > 48rem) {
  section :global(tr > :first-child) { padding-inline-start: 0.75rem }
}
