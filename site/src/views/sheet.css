.paper {
  padding: clamp(1rem, 4vw, 2.75rem);
  background: #fff;
  box-shadow: 0 1px 2px #0002, 0 8px 20px -10px #0004;
  color: #191919;
  font: 1.07rem/1.55 var(--font-document);
  overflow-wrap: anywhere;
  print-color-adjust: exact;
}

p { margin: 0 0 0.6rem; white-space: pre-line; break-inside: avoid }
h3 { margin: 0.9rem 0; font: 700 1.8rem/1.2 var(--font-sans) }

h4 {
  margin: 1.6rem 0 0.7rem;
  padding-bottom: 0.25rem;
  border-bottom: 1px solid #ccc;
  font: 700 1rem var(--font-sans);
  break-after: avoid;
}

/* A label moves to the next line whole, and only wraps if it's wider than that. */
b, .name[dir] { display: inline-block; text-indent: 0 }

b {
  padding: 0.1em 0.25em;
  border-radius: 3px;
  background: var(--tint, #e6e6e6);
  color: var(--tinted-text, inherit);
  font: 600 0.85em var(--font-sans);
}

.unsure { background: var(--hi-vis) }

[data-layout="masthead"] {
  padding-bottom: 0.6rem;
  border-bottom: 3px solid;
  font: 700 0.8rem var(--font-sans);
  letter-spacing: 0.1em;
  text-transform: uppercase;
}

[data-reader="record"] [data-layout="masthead"] { color: #b3261e }

[data-reader="board"] [data-layout="masthead"] {
  padding: 1rem 1.2rem 1.6rem;
  border: 0;
  background:
    repeating-linear-gradient(-45deg, var(--hi-vis) 0 12px, var(--ink) 12px 24px)
      bottom / 100% 10px no-repeat,
    var(--hi-vis);
  font-size: clamp(1.3rem, 4vw, 2.1rem);
}

[data-layout="warning"] {
  padding: 0.5rem 0.75rem;
  background: #fff4d1;
  font: 600 0.9rem var(--font-sans);
}

[data-layout="footnote"] { margin: 2rem 0 0; color: #595959; font: 0.8rem var(--font-sans) }

/* A caption hangs in the margin of its row. */
[data-layout="fact"] { --hang: 10.5rem; margin-bottom: 0.2rem }
[data-layout="step"] { --hang: 1.75rem }

p:has(> .lead) {
  padding-inline-start: var(--hang);
  text-indent: calc(-1 * var(--hang));
}

.lead, .caption { color: #595959; font: 600 0.85rem var(--font-sans) }

.lead {
  display: inline-block;
  min-width: var(--hang);
  text-indent: 0;
  white-space: pre-wrap;
}

@media screen and (max-width: 40rem) {
  [data-layout="fact"] { --hang: 0rem }
}
