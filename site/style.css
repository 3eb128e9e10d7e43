@import "stet/look";

@palette { color: #35654d; gray: warm }

:root {
  --radius: 6px;
  --serif: "Iowan Old Style", "Palatino Linotype", Palatino, Charter, Georgia, serif;
  --font-heading: var(--serif);
  --desk: light-dark(#f3efe4, #1b1a17);
  --paper: light-dark(#fffdf6, #262420);
  --rule: light-dark(#d9d1bd, #454036);
  --ink: light-dark(#2b261d, #ece5d3);
  --faint: light-dark(#6b6250, #b0a792);
  --red: light-dark(#b3302a, #ff8f80);
  --area: light-dark(#35654d, #86cfa5);
}

/* Each clause of a label has its own ink. */
.ink-0 { --clause: light-dark(#2f6fae, #83b8ee) }
.ink-1 { --clause: light-dark(#b06a0c, #edb25a) }
.ink-2 { --clause: light-dark(#8a4fa8, #cda0e6) }
.ink-3 { --clause: light-dark(#0f8489, #67d3d6) }

body { background: var(--desk) }

.app { display: flex; flex-direction: column; height: 100dvh }

.top {
  display: flex;
  align-items: center;
  gap: 0.5rem 1rem;
  padding: 0.6rem 1rem;
  border-bottom: 1px solid var(--rule);
  background: var(--paper);

  h1 { display: flex; align-items: center; gap: 0.5rem; margin: 0; font-size: 1.25rem; white-space: nowrap }
  h1 svg { color: var(--red) }
  > p { margin: 0; overflow: hidden; color: var(--faint); font: italic 0.95rem var(--serif); text-overflow: ellipsis; white-space: nowrap }
  .row { flex-wrap: nowrap; gap: 0.25rem }
}

.desk { flex: 1; min-height: 0 }
.pane:has(> .detail) { container: specimen / inline-size }

.drawer {
  --background: var(--paper);

  display: flex;
  flex-direction: column;
  height: 100%;
  min-height: 0;
  background: var(--paper);

  [role=tablist] { flex: none; padding: 0.25rem 1rem 0 }
}

.drawer-panel { display: flex; flex: 1; flex-direction: column; gap: 0.75rem; margin: 0; padding: 0.9rem 1rem 1rem; overflow: auto }

.sample-note {
  display: flex;
  align-items: center;
  justify-content: space-between;
  gap: 0.5rem;
  margin: 0;
  padding: 0.5rem 1rem;
  border-top: 1px solid var(--rule);
  color: var(--faint);
  font-size: 0.85rem;
}

.unmatched {
  flex: none;
  margin: 0;
  padding: 0.5rem 1rem;
  border: 0;
  border-top: 1px solid var(--rule);
  font-size: 0.85rem;

  summary { margin: 0; padding: 0 }
  ul { max-height: 5.5rem; margin: 0.25rem 0 0; padding: 0; overflow: auto; list-style: none }
  li { margin: 0; overflow-wrap: anywhere }
}

.wording { font-family: var(--serif); overflow-wrap: anywhere; white-space: pre-wrap }

/* The lists of labels and landmarks */

.tally { display: flex; align-items: center; gap: 0.75rem; margin: 0; color: var(--faint); white-space: nowrap }
.tally progress { flex: 1; min-width: 0 }
.list-tools { flex-wrap: nowrap }
.list-tools > :first-child { flex: 1; min-width: 0 }
.listing { --row-background: var(--paper); flex: 0 1 auto; min-height: 8rem }
.listing + * { flex: none }
.listing tr:has([aria-current=true]) { --row-background: color-mix(in srgb, var(--area) 14%, var(--paper)) }
.listing .row-link { display: grid; padding: 0.15rem 0; text-align: start }
.listing .wording { font-size: 1rem; line-height: 1.3 }
.listing small { color: var(--faint) }

/* One specimen */

.detail { display: grid; grid-template-columns: minmax(0, 1fr) 22rem; gap: 1rem; height: 100%; padding: 1rem; min-height: 0 }
.evidence, .account { display: flex; flex-direction: column; gap: 1rem; min-height: 0 }
.account { overflow: auto }

.label-card {
  padding: 0.9rem 1.4rem 1.1rem;
  border: 1px solid var(--faint);
  outline: 1px solid var(--rule);
  outline-offset: -5px;
  background: var(--paper);
  box-shadow: 0 1px 4px #0002;
  color: var(--ink);

  header { display: flex; align-items: center; gap: 0.15rem; color: var(--faint) }
  h2 { margin: 0 auto 0 0; font-size: 0.9rem; letter-spacing: 0.1em; overflow-wrap: anywhere }
  .collected { margin-right: 0.75rem; font: italic 0.95rem var(--serif) }
  blockquote { max-height: 9rem; margin: 0.4rem 0 0; padding: 0; overflow: auto; border: 0; color: inherit; font-size: 1.45rem; line-height: 1.5 }
  .aside { color: var(--faint) }

  .cells { display: flex; flex-wrap: wrap; gap: 0.4rem 1.5rem; max-height: 7rem; margin: 0.75rem 0 0; padding-top: 0.6rem; overflow: auto; border-top: 1px solid var(--rule) }
  .cells div { display: block; min-width: 0 }
  .cells :is(dt, dd) { margin: 0; overflow-wrap: anywhere; white-space: pre-wrap }
  .cells dt { color: var(--faint); font-size: 0.75rem }
  .cells dd { font: 0.95rem/1.3 var(--serif) }

  mark {
    padding: 0;
    border-radius: 0;
    background: color-mix(in srgb, var(--clause) 13%, transparent);
    box-shadow: 0 2px var(--clause);
    color: inherit;
  }

  mark.unread { background: none; box-shadow: none; text-decoration: underline wavy var(--red) 1.5px; text-underline-offset: 4px }
}

.outcome {
  display: grid;
  justify-items: start;
  gap: 0.6rem;
  padding: 1rem;
  border: 1px solid var(--rule);
  border-radius: var(--radius);
  background: var(--paper);

  dl { display: grid; grid-template-columns: auto; gap: 0.5rem; margin: 0 }
  dl div { display: block }
  dt { color: var(--faint); font-size: 0.8rem }
  dd { margin: 0; font-variant-numeric: tabular-nums }
  .radius { color: var(--red); font: 600 2rem/1.1 var(--serif) }
  .center { font-size: 1.1rem; user-select: all }
  p { margin: 0; overflow-wrap: anywhere }
}

.account h3 { margin: 0 0 0.5rem; font: 600 1.1rem var(--serif) }

.reasoning {
  ol { display: grid; gap: 0.75rem; margin: 0; padding: 0; list-style: none }
  li { margin: 0; padding-left: 0.75rem; border-left: 3px solid var(--clause, var(--rule)); overflow-wrap: anywhere }
  h4 { margin: 0; font: 600 0.95rem/1.4 var(--serif) }
  p { margin: 0.2rem 0 0; font-size: 0.875rem; line-height: 1.4 }
}

.no-labels { height: 100%; align-content: center; justify-content: center }

/* Dialogs */

dialog.paste {
  width: min(44rem, 100vw - 2rem);
  max-width: none;

  form { max-width: none }
  h2 { margin: 0 }
  textarea { height: 11rem; field-sizing: fixed; font: 0.85rem/1.5 ui-monospace, monospace }
  .open-file { margin-right: auto }
  p, ul { margin: 0 }
  .preview li { justify-content: space-between }

  /* A table's roles can be longer than the window, so the buttons stay in sight. */
  &:has(.roles) { scroll-padding-bottom: 4rem }
  &:has(.roles) textarea { height: 6rem }
  &:has(.roles) footer { position: sticky; bottom: -1.5rem; margin-bottom: -1.5rem; padding-block: 0.75rem; border-top: 1px solid var(--rule); background: inherit }
  &:has(.roles) :is(.drop-zone, form) { background: inherit }
}

.roles {
  min-width: 0;

  ul { display: grid; gap: 0.35rem; padding: 0; list-style: none }
  li { display: grid; grid-template-columns: minmax(0, 1fr) 11rem 10rem; align-items: center; gap: 0.25rem 0.5rem; margin: 0 }
  select, input { width: 100%; min-width: 0 }
  .heading { overflow-wrap: anywhere; white-space: pre-wrap }
}

dialog.landmark {
  width: min(34rem, 100vw - 2rem);
  max-width: none;

  h2 { margin: 0 }
  .fields { display: grid; grid-template-columns: 1fr 1fr; gap: 0.75rem 1rem }
  input { width: 100%; min-width: 0 }
  .remove { margin-right: auto }
}

dialog.guide {
  width: min(40rem, 100vw - 2rem);
  max-width: none;

  dl { display: grid; grid-template-columns: auto 1fr; gap: 0.5rem 1.5rem; margin: 0 }
  dt { color: var(--faint); font-size: 0.875rem }
  dd { margin: 0 }
}

/* With less room the reasoning goes under the plot, and on a phone everything is in one column. */

@container specimen (width < 48rem) {
  .detail { grid-template-columns: minmax(0, 1fr); height: auto }
  .evidence > figure { flex: none; height: min(100cqw, 27rem) }
  .account { overflow: visible }
}

@media (width < 46rem) {
  .app { height: auto }
  .top { padding-inline: 0.75rem; gap: 0.25rem }
  .top h1 { font-size: 1rem }
  .top > p, .top h1 svg, .desk .panes-divider { display: none }
  .desk .panes { display: block; height: auto }
  .desk .pane { min-width: 0 }
  .drawer { height: 64dvh; min-height: 24rem; border-bottom: 1px solid var(--rule) }
  .label-card blockquote { font-size: 1.2rem }
  dialog.guide dl { grid-template-columns: 1fr; gap: 0.2rem }
  .roles li { grid-template-columns: minmax(0, 1fr) 11rem }
  .roles input { grid-column: 2 }
}
