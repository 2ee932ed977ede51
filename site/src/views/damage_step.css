.item { display: flex; flex-wrap: wrap; align-items: end; gap: 0.5rem 0.75rem }
.what { flex: 1 1 16rem }
.cost { width: 10rem }
.cost input { width: 100%; text-align: end }
.advice { order: 1; width: 100%; text-align: end }

input[aria-invalid="true"] {
  border-color: var(--alarm);
  outline-color: var(--alarm);
  color: var(--alarm);
}

.total {
  padding: 0.8rem 3.3rem 0.8rem 1rem;
  border-radius: var(--radius);
  background: var(--desk);
  text-align: end;
}

.total strong { margin-inline-start: 0.5rem; font-size: 1.3rem }
.total small { display: block }
