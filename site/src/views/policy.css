.policy { width: min(42rem, 100%); max-width: 100%; scroll-padding-bottom: 40dvh }
header { display: flex; align-items: center; justify-content: space-between }
h2, .saved, .standing { margin: 0 }
h2, p { overflow-wrap: anywhere }
h2 { outline: none }
hgroup { margin-top: 0.75rem }
dl { margin: 0 }

dl div {
  display: grid;
  grid-template-columns: 7rem 1fr;
  padding-block: 0.6rem;
  border-top: 1px solid var(--border);
}

dt { color: var(--severity); font-weight: 700 }
dd { grid-column: 2; margin: 0 }
dd + dd { margin-top: 0.3rem }
