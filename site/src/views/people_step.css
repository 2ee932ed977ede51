header { display: flex; align-items: center; gap: 0.75rem }
h3 { flex: 1; font-size: 1.05rem; overflow-wrap: anywhere }
.nicknames { display: grid; grid-template-columns: minmax(0, 1fr); gap: 6px }
.nicknames :global(input) { flex: 1 1 2rem; min-width: 2rem }

@media (max-width: 40rem) {
  header { flex-wrap: wrap; row-gap: 0 }
  header small { order: 1; width: 100% }
}
