.welcome {
  display: grid;
  grid-template-columns: repeat(auto-fit, minmax(min(24rem, 100%), 1fr));
  align-items: center;
  gap: 3rem 5rem;
  padding-block: clamp(1rem, 6vw, 5rem);
}

/* Someone who has reports has come for those, so the welcome makes way. */
.compact { padding-block: 1rem }

.stack { --gap: 1.25rem }
.row { --gap: 0.6rem }
h1 { font-size: clamp(2rem, 4.5vw, 3.1rem); line-height: 1.08; letter-spacing: -0.02em }
.pitch { color: var(--muted-foreground); font-size: 1.1rem; line-height: 1.55 }
button { min-height: 2.9rem; padding-inline: 1.3rem; font-size: 1rem }
button:not(.primary) { border: 1px solid var(--input); background: var(--surface) }

.illustration { display: grid; gap: 1.25rem; padding-inline: 0.5rem }

figure {
  position: relative;
  width: 90%;
  margin: 0;
  padding: 1.4rem 1.6rem;
  background: var(--surface);
  box-shadow: 0 1px 2px #0002, 0 12px 28px -12px #0005;
  rotate: -1.5deg;
}

figure p { margin-top: 0.5rem; font: 1.3rem/1.6 var(--font-document) }
u { text-decoration: underline 3px var(--hi-vis); text-underline-offset: 4px }

b {
  padding: 0.2em 0.5em;
  background: var(--foreground);
  color: var(--surface);
  font: 600 0.75em var(--font-sans);
  white-space: nowrap;
}

.pinned { justify-self: end; rotate: 1.5deg }

.pinned::before {
  content: "";
  position: absolute;
  top: -7px;
  left: 50%;
  width: 16px;
  height: 16px;
  border-radius: 50%;
  background: #d1382e;
  box-shadow: 0 2px 3px #0006;
}

.reminder {
  display: flex;
  align-items: center;
  justify-self: start;
  gap: 0.5rem;
  padding: 0.7rem 1rem;
  background: var(--hi-vis);
  color: var(--ink);
  font-weight: 600;
  rotate: -1deg;
}

.promises {
  display: grid;
  grid-template-columns: repeat(auto-fit, minmax(min(16rem, 100%), 1fr));
  gap: 1.5rem 2.5rem;
}

.promises section { padding-top: 1rem; border-top: 2px solid }
.promises h2 { display: flex; align-items: center; gap: 0.5rem; margin-bottom: 0.4rem }
.promises p { color: var(--muted-foreground) }

@media (max-width: 55rem) {
  .compact .illustration { display: none }
}
