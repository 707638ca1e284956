h2 { margin: 0; font-size: 1rem; }

.clips-card { gap: 0.5rem 1.5rem; }
.clip-counts { gap: 0.25rem 1.25rem; margin: 0; padding: 0; list-style: none; }
.clip-counts li { margin: 0; }

select { width: auto; max-width: min(16rem, 100%); }
progress { width: 8rem; }
