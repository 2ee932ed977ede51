@import "stet/look";

@palette { color: #27527f; gray: warm; buttons: ink }

:root {
  --radius: 8px;
  --font-size: 15px;
  --font-document: Charter, "Iowan Old Style", Georgia, "Liberation Serif", serif;
  --ink: #16202e;
  --hi-vis: #ffc629;
  --desk: light-dark(#f4f1ea, #131416);
  --surface: light-dark(#fff, #1d1f22);
  --alarm: light-dark(#b3261e, #ff9a8f);
}

body { background: var(--desk) }
:where(main) :where(h1, h2, h3, p) { margin: 0 }

.panel {
  --background: var(--surface);
  min-width: 0;
  padding: 1.5rem;
  border: 1px solid var(--border);
  border-radius: 12px;
  background: var(--surface);
}

.fields {
  display: grid;
  grid-template-columns: repeat(auto-fit, minmax(min(12rem, 100%), 1fr));
  align-items: start;
  gap: 1rem;
}

.fields :is(input, select) { width: 100% }

.eyebrow {
  color: var(--muted-foreground);
  font-size: 0.75rem;
  font-weight: 700;
  letter-spacing: 0.08em;
  text-transform: uppercase;
}

[data-severity="near_miss"] { --severity: light-dark(#4d6a85, #9db8d1) }
[data-severity="minor"] { --severity: light-dark(#2c7550, #7fd0a3) }
[data-severity="moderate"] { --severity: light-dark(#946200, #f5c451) }
[data-severity="serious"] { --severity: light-dark(#bb4a0a, #ffa266) }
[data-severity="critical"] { --severity: var(--alarm) }

@media (max-width: 40rem) {
  .panel { padding: 1rem }
}
