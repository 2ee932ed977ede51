.timeline { margin: 0; padding: 0; list-style: none }
li { display: grid; grid-template-columns: 8.75rem minmax(0, 1fr); margin: 0 }

.when { display: grid; align-content: start; padding-inline-end: 1.1rem; text-align: end }
.when small { color: var(--muted-foreground) }

.stop {
  position: relative;
  display: flex;
  flex-wrap: wrap;
  align-items: center;
  gap: 0.6rem 1rem;
  padding: 0 0 1.75rem 1.25rem;
}

/* These draw the line down to the next stop, and this stop's dot. */
li:not(:last-child) .stop::before {
  content: "";
  position: absolute;
  inset: 0.75rem auto -0.75rem -1px;
  width: 2px;
  background: var(--border);
}

.stop::after {
  content: "";
  position: absolute;
  top: 0.25rem;
  left: -8px;
  box-sizing: border-box;
  width: 16px;
  height: 16px;
  border: 2px solid var(--input);
  border-radius: 50%;
  background: var(--surface);
}

li:last-child .stop { padding-bottom: 0 }
.origin .stop::after { border-color: var(--ink); background: var(--hi-vis) }
.done .stop::after { border: 0; background: #2f9160 }
.overdue .stop::after { border: 0; background: var(--alarm) }

.who { flex: 1 1 14rem; overflow-wrap: anywhere }
h3 { display: flex; flex-wrap: wrap; align-items: center; gap: 0.2rem 0.6rem; font-size: 1.05rem }

.telling { display: flex; flex-wrap: wrap; align-items: center; gap: 0.3rem 0.75rem; width: 100% }
.telling input { width: auto }
.covered { flex: 1 1 6rem }

.alert {
  display: flex;
  flex-wrap: wrap;
  align-items: center;
  justify-content: space-between;
  width: 100%;
}

.choices { display: flex; flex-wrap: wrap; gap: 0.5rem; max-width: 100% }

@media (max-width: 40rem) {
  li { grid-template-columns: 5.5rem minmax(0, 1fr) }
}
