aside { display: grid; gap: 0.75rem }
.panel { display: grid; gap: 0.6rem; padding: 1.1rem 1.25rem }
ul { display: grid; gap: 0.25rem; margin: 0; padding: 0; list-style: none; font-size: 0.875rem }

.rating { color: var(--severity); font-size: 1.9rem; font-weight: 700; line-height: 1 }
.gauge { display: flex; align-items: end; gap: 4px }

.gauge span {
  flex: 1;
  height: 10px;
  background: var(--border);
  transform: skewX(-25deg);
  transition: background 0.3s;
}

.gauge .lit { background: var(--severity) }

.recipients { gap: 0.5rem }
.recipients, .gist, .grounds { overflow-wrap: anywhere }
.recipients li { display: flex; align-items: center; justify-content: space-between; gap: 0.5rem }

.omissions li { display: flex; align-items: center; gap: 0.5rem; color: var(--muted-foreground) }
.omissions button { font-size: inherit; text-align: start }

.gist { display: none; flex-wrap: wrap; align-items: center; gap: 0.5rem; margin-top: 0.6rem }
.gist strong { margin-inline-end: auto; color: var(--severity); font-size: 1.1rem }

@media (max-width: 60rem) {
  .gist { display: flex }
}

/* In a short window, the end of a summary that stayed put would be out of reach. */
@media (min-height: 46rem) {
  aside { position: sticky; top: 1rem }
}
