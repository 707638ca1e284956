.remark { margin-inline-start: 0.4rem; }
.clip { display: inline-flex; align-items: center; gap: 0.5rem; }
