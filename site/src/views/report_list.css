strong { color: var(--severity) }
