.takes-dialog { width: min(72rem, 100vw - 2rem); max-width: none; }

h2 { font: 1.8rem var(--font-spoken); }
ul { outline: none; }

/* The columns have set widths, so they line up, and no button moves when another comes or goes. */
li { display: grid; grid-template-columns: minmax(0, 1fr) 14rem auto; align-items: center; gap: 0.5rem 1rem; }
.takes { display: grid; grid-template-columns: minmax(0, 1fr) auto; align-items: center; gap: 0.4rem 1rem; }
.outcome { display: flex; align-items: center; justify-content: space-between; gap: 0.5rem; white-space: nowrap; }
.buttons { display: grid; grid-template-columns: 5rem 3.5rem; gap: 0.5rem; }

.take { display: flex; gap: 0.4rem; margin: 0; font-variant-numeric: tabular-nums; white-space: nowrap; }
.take bdi { overflow: hidden; text-overflow: ellipsis; }

@media (width < 70rem) {
  li { grid-template-columns: minmax(0, 1fr) auto; }
  .takes { grid-column: 1 / -1; }
  .outcome { flex-wrap: wrap; justify-content: start; }
}

@media (width < 48rem) {
  .takes { grid-template-columns: minmax(0, 1fr); }
}
