header {
  display: grid;
  grid-template-columns: 1fr auto 1fr;
  align-items: center;
  gap: 0 1rem;
  min-height: 3.5rem;
  padding-inline: clamp(0.75rem, 3vw, 2rem);
  border-bottom: 1px solid var(--border);
  background: var(--card);
}

header :global([role="tablist"]) { align-self: stretch; border: 0; box-shadow: none; }
header :global([role="tab"]) { height: auto; min-height: 2.75rem; }
main :global([role="tabpanel"]) { padding: 0; outline: none; }

.wordmark { display: flex; align-items: center; gap: 0.5rem; font: 700 1.1rem var(--font-heading); }
.wordmark :global(svg) { color: var(--primary-text); }

.on-air {
  justify-self: end;
  padding: 0.2rem 0.8rem;
  border-radius: 1rem;
  background: #b9302a;
  color: white;
  font-size: 0.85rem;
  font-weight: 600;
  font-variant-numeric: tabular-nums;
  white-space: nowrap;
}

.clock-notice { display: flex; align-items: center; gap: 1rem; margin-bottom: 1rem; }
.clock-notice p { flex: 1; margin: 0; }

@media (width < 56rem) {
  header { grid-template-columns: 1fr auto; padding-top: 0.5rem; }
  header :global([role="tablist"]) { grid-area: 2 / 1 / 3 / 3; justify-content: space-between; }
  .wordmark { font-size: 0.95rem; }
}

@media print {
  header { display: none; }
}
