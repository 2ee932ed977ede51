h3, h4, p { margin: 0 }
hgroup { margin-top: 0.75rem }

.fields {
  grid-template-columns: repeat(auto-fill, minmax(min(14rem, 100%), 1fr));
  align-items: end;
  gap: 0.6rem 1rem;
}

.removable { display: grid; grid-template-columns: minmax(0, 1fr) auto; align-items: end; gap: 0.5rem }
.removable input { width: 100% }
.duty { padding-top: 0.9rem; border-top: 1px solid var(--border) }

/* The form is long, so its buttons, and what there is to mend, stay in sight. */
footer {
  position: sticky;
  bottom: -1.5rem;
  display: flex;
  flex-wrap: wrap;
  justify-content: end;
  gap: 0.6rem;
  margin-bottom: -1.5rem;
  padding-block: 0.75rem;
  border-top: 1px solid var(--border);
  background: var(--popover);
}

.problems { display: block; width: 100%; max-height: 25dvh; overflow-y: auto; overflow-wrap: anywhere }
.problems ul { margin: 0.25rem 0 0; padding-inline-start: 1.1rem }
