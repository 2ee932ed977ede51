.top-bar {
  display: flex;
  align-items: center;
  justify-content: space-between;
  min-height: 3.75rem;
  padding: 0 max(1rem, (100% - 72rem) / 2) 6px;
  background:
    repeating-linear-gradient(-45deg, var(--hi-vis) 0 12px, var(--ink) 12px 24px)
      bottom / 100% 6px no-repeat,
    var(--ink);
}

.top-bar button { color: #fff }
.top-bar button:hover { background: #fff2 }
.top-bar :focus-visible { outline-color: var(--hi-vis) }

.home-link {
  display: flex;
  align-items: center;
  gap: 0.6rem;
  color: #fff;
  font-size: 1.05rem;
  font-weight: 700;
  text-decoration: none;
}

main {
  display: grid;
  grid-template-columns: minmax(0, 1fr);
  gap: 1.25rem;
  max-width: 74rem;
  margin: 0 auto;
  padding: 1.5rem 1rem 4rem;
}
