.question { gap: 0.7rem }
.open { border-color: var(--hi-vis); background: color-mix(in srgb, var(--hi-vis) 9%, transparent) }
header { display: flex; flex-wrap: wrap; align-items: baseline; gap: 0 0.75rem }
h3 { font-size: 1rem }
.sentence { font: 1.12rem/1.5 var(--font-document); overflow-wrap: anywhere }
mark { padding: 0 0.2em; border-radius: 3px; background: var(--hi-vis); color: var(--ink) }

button {
  height: auto;
  border: 1px solid var(--input);
  background: var(--surface);
  white-space: normal;
}

button[aria-pressed="true"] { background: var(--foreground); color: var(--surface) }
