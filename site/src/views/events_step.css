.events :global(li) { padding-inline: 0; border-color: transparent }
.event { display: flex; flex: 1; align-items: center; gap: 0.6rem; min-width: 0 }
textarea { flex: 1; width: 0; min-height: 3.6rem; font: 1.07rem/1.45 var(--font-document) }

.ordinal {
  display: grid;
  flex: none;
  place-items: center;
  width: 1.8rem;
  height: 1.8rem;
  border-radius: 50%;
  background: var(--hi-vis);
  color: var(--ink);
  font-weight: 700;
}

@media (max-width: 40rem) {
  .event { gap: 0.2rem }
  .ordinal { display: none }
}
