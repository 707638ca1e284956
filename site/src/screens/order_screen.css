.order-screen { display: grid; grid-template-columns: minmax(0, 1fr) 19rem; gap: 2rem; align-items: start; }

aside { position: sticky; top: 1rem; }
h2 { margin: 0; font-size: 1.05rem; }
ul { margin: 0.6rem 0 0; padding: 0; }

.cue { display: flex; align-items: baseline; gap: 0.75rem; padding-block: 0.4rem; border-top: 1px solid var(--border); }
.cue small { max-width: 45%; margin-inline-start: auto; text-align: end; font-variant-numeric: tabular-nums; }

.tick { display: flex; align-self: center; color: var(--muted-foreground); }
.recorded .tick { color: var(--chosen); }

.rest {
  display: flex;
  align-items: center;
  justify-content: center;
  gap: 0.4rem;
  padding: 0.3rem;
  background: color-mix(in oklab, var(--chosen) 10%, transparent);
  color: var(--chosen);
  font-size: 0.82rem;
}

@media (width < 56rem) {
  .order-screen { grid-template-columns: minmax(0, 1fr); }
}

@media print {
  .order-screen { display: block; }
  aside, button { display: none; }
}
