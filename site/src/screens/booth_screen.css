.booth {
  display: grid;
  grid-template: auto 1fr auto auto / minmax(0, 1fr);
  gap: 1rem;
  min-height: calc(100dvh - 6.6rem);
  padding: clamp(1rem, 2.5vw, 1.75rem);
  border-radius: 1.25rem;
  background: radial-gradient(ellipse 70% 60% at 50% 42%, #1d2b29, #0c1110);
  color: #f6f1e7;
  outline: none;
}

p { margin: 0; }

.meters { display: grid; grid-template-columns: 15rem 1fr 15rem; gap: 0.75rem 1rem; align-items: start; }
.meters label { color: var(--muted-foreground); font-size: 0.82rem; font-weight: 400; }
.part { font-size: 1.15rem; font-weight: 600; text-align: center; }
.strain { text-align: end; }

.neighbors { display: grid; grid-template-columns: 1fr 1fr; gap: 2rem; min-height: 3.2rem; }
.neighbors p { display: grid; color: var(--muted-foreground); }
.neighbors .spoken { overflow: hidden; font-size: 1.3rem; text-overflow: ellipsis; white-space: nowrap; }
.last { text-align: left; }
.next { text-align: right; }
.verdict-kept { color: var(--chosen); }
.verdict-fluffed, .verdict-rejected { color: var(--fluffed); }

.controls { display: flex; flex-wrap: wrap; gap: 0.5rem; min-height: 3rem; }
.controls button { min-height: 3rem; padding-inline: 1.1rem; gap: 0.7rem; }
.controls :is(.primary, .vacant) { min-width: 17rem; min-height: 3rem; }
.controls button:not(.primary, .ghost, :hover) { background: #ffffff14; }
.vacant { border: 1px dashed #ffffff24; border-radius: var(--radius); }
.fluff { color: var(--fluffed); }
.finish { margin-inline-start: auto; }

@media (width < 56rem) {
  .booth { min-height: calc(100dvh - 9.5rem); }
  .meters { grid-template-columns: 1fr 1fr; align-items: end; }
  .part { grid-area: 2 / 1 / 3 / 3; }
  .controls { align-content: start; min-height: 10rem; }
  .controls button { flex: 1 1 auto; }
  .controls :is(.primary, .vacant) { flex-basis: 100%; min-width: 0; }
}

@media (pointer: coarse) {
  .controls :global(kbd) { display: none; }
}
