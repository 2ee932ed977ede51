@import "stet/look";

@palette { color: #27527f; gray: warm; buttons: ink }

:root {
  --radius: 8px;
  --font-size: 15px;
  --font-document: Charter, "Iowan Old Style", Georgia, "Liberation Serif", serif;
  --ink: #16202e;
  --hi-vis: #ffc629;
  --desk: light-dark(#f4f1ea, #131416);
  --surface: light-dark(#fff, #1d1f22);
  --alarm: light-dark(#b3261e, #ff9a8f);
}

html, body { background: var(--desk) }
:where(main) :where(h1, h2, h3, p) { margin: 0 }

.panel {
  --background: var(--surface);
  min-width: 0;
  padding: 1.5rem;
  border: 1px solid var(--border);
  border-radius: 12px;
  background: var(--surface);
}

.fields {
  display: grid;
  grid-template-columns: repeat(auto-fit, minmax(min(12rem, 100%), 1fr));
  align-items: start;
  gap: 1rem;
}

.fields :is(input:not([type="checkbox"]), select) { width: 100% }

.entry {
  display: grid;
  grid-template-columns: minmax(0, 1fr);
  gap: 0.9rem;
  padding: 1rem;
  border: 1px solid var(--border);
  border-radius: var(--radius);
}

.add {
  min-height: 2.6rem;
  border: 1px dashed var(--input);
  background: none;
  justify-self: stretch;
}

.add:hover { background: var(--desk) }

.nothing-yet {
  padding: 1.75rem 1rem;
  border-radius: var(--radius);
  background: var(--desk);
  color: var(--muted-foreground);
  text-align: center;
}

.tag {
  padding: 0.15em 0.45em;
  border-radius: 4px;
  background: var(--tint);
  color: var(--tinted-text);
  font-weight: 600;
  overflow-wrap: anywhere;
}

[data-hue] {
  --tint: light-dark(hsl(var(--hue) 70% 91%), hsl(var(--hue) 35% 26%));
  --tinted-text: light-dark(hsl(var(--hue) 70% 22%), hsl(var(--hue) 80% 88%));
}

[data-hue="1"] { --hue: 212 }
[data-hue="2"] { --hue: 150 }
[data-hue="3"] { --hue: 275 }
[data-hue="4"] { --hue: 340 }
[data-hue="5"] { --hue: 185 }
[data-hue="6"] { --hue: 18 }

.eyebrow {
  color: var(--muted-foreground);
  font-size: 0.75rem;
  font-weight: 700;
  letter-spacing: 0.08em;
  text-transform: uppercase;
}

[data-severity="near_miss"] { --severity: light-dark(#4d6a85, #9db8d1) }
[data-severity="minor"] { --severity: light-dark(#2c7550, #7fd0a3) }
[data-severity="moderate"] { --severity: light-dark(#946200, #f5c451) }
[data-severity="serious"] { --severity: light-dark(#bb4a0a, #ffa266) }
[data-severity="critical"] { --severity: var(--alarm) }

@media (max-width: 40rem) {
  .panel { padding: 1rem }
}

/* The rest of the page has names on it, so only a copy is ever printed. */
@media print {
  body :not(.paper, .paper *, :has(.paper)) { display: none !important }
  body:not(:has(.paper))::after { content: "To print a report, open it and go to Copies." }

  :has(.paper), .paper {
    display: block !important;
    margin: 0 !important;
    padding: 0 !important;
    border: 0 !important;
    background: none !important;
    box-shadow: none !important;
  }
}

@page { margin: 18mm }
