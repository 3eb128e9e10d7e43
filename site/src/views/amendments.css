.amendment { display: grid; gap: 0.5rem; width: 100%; margin: 0 }
.amendment label { overflow-wrap: anywhere }
.amendment input:not([type]) { width: 100% }

.reworded { display: flex; align-items: baseline; justify-content: space-between; gap: 0.75rem; width: 100%; font-size: 0.875rem }
.reworded button { flex: none }

.added { width: 100%; margin: 0; padding: 0; border: 0; border-top: 1px solid var(--rule) }
.added summary { padding: 0.5rem 0 0; color: var(--faint); font-size: 0.875rem; font-weight: 400 }
.added form { margin-top: 0.5rem }
