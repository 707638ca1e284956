.remark { margin-inline-start: 0.4rem; }
