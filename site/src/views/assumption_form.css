.segmented { display: flex; flex: none }
.segmented button { flex: 1 }

fieldset { display: grid; gap: 0.7rem; margin: 0.25rem 0 0; padding: 0; border: 0 }
legend { margin-bottom: 0.4rem; padding: 0; font: 600 1.05rem var(--serif) }
label { font-weight: 400 }
small { margin-top: -0.5rem; color: var(--faint) }

.slider { display: grid; grid-template-columns: 1fr auto; gap: 0.1rem 0.5rem }
.slider span { grid-area: 1 / 1 }
.slider output { grid-area: 1 / 2; font-weight: 600; font-variant-numeric: tabular-nums }
.slider input { grid-column: 1 / -1; width: 100%; margin: 0 }
