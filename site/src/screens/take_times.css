/* Reset's place is kept for it. */
.take-times { display: grid; grid-template-columns: auto auto 4rem; align-items: center; gap: 1rem; }

label { display: flex; align-items: center; gap: 0.35rem; font-weight: 400; }
input { width: 6rem; min-width: 0; text-align: end; font-variant-numeric: tabular-nums; }

@media (width < 30rem) {
  .take-times { grid-template-columns: minmax(0, 1fr) 4rem; gap: 0.4rem; }
  label { grid-column: 1; justify-content: end; }
}
