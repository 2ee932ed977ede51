.policy { width: min(42rem, 100%); max-width: 100% }
header { display: flex; align-items: center; justify-content: space-between }
h2, .saved { margin: 0 }
h2, .names { overflow-wrap: anywhere }
hgroup { margin-top: 0.75rem }
dl { margin: 0 }

dl div {
  display: grid;
  grid-template-columns: 7rem 1fr;
  padding-block: 0.6rem;
  border-top: 1px solid var(--border);
}

dt { color: var(--severity); font-weight: 700 }
dd { grid-column: 2; margin: 0 }
