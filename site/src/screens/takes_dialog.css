h2 { font: 1.8rem var(--font-spoken); }
li { align-items: center; }
ul { outline: none; }

.take { margin: 0; font-variant-numeric: tabular-nums; }
