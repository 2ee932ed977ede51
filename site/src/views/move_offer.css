.offer { display: flex; flex-wrap: wrap; align-items: center; justify-content: space-between; gap: 0.5rem 1rem }
.offer span, .move { overflow-wrap: anywhere }
h2 { outline: none }
ul { display: grid; gap: 0.35rem; margin: 0; padding-inline-start: 1.1rem }
footer { display: flex; flex-wrap: wrap; justify-content: end; gap: 0.6rem }
