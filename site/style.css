@import "stet/look";

@palette { color: #7a2633; gray: warm }

:root {
  --font-serif: "Iowan Old Style", "Palatino Linotype", Palatino, Charter, Georgia, "Liberation Serif", serif;
  --font-typed: ui-monospace, "SF Mono", Menlo, Consolas, "Liberation Mono", monospace;
  --font-heading: var(--font-serif);
  --radius: 6px;

  --desk: light-dark(#f1ece2, #171513);
  --paper: light-dark(#fffefa, #221f1c);
  --rule: light-dark(#e7e0d2, #38332d);
  --margin-rule: light-dark(#e2b9b4, #5c3538);

  --tense: light-dark(#1f549c, #92bdf7);
  --person: light-dark(#7d3492, #dba7ee);
  --day: light-dark(#166747, #7fd5ac);
  --doubt: light-dark(#6b4300, #ffd98a);
  --doubt-fill: light-dark(#ffe9ad, #4d3a10);
  --doubt-edge: light-dark(#d9a72e, #9c7a22);
}

html, body { background: var(--desk) }

/* The frame */

.desk {
  display: grid;
  grid-template-columns: 16rem minmax(0, 1fr);
  gap: 0 2.5rem;
  align-items: start;
  max-width: 76rem;
  margin-inline: auto;
  padding: 0 2rem 4rem;
}

.masthead {
  grid-column: 1 / -1;
  display: flex;
  flex-wrap: wrap;
  align-items: center;
  gap: 0.5rem;
  padding-block: 1.25rem 1rem;
  border-bottom: 3px double var(--input);
  margin-bottom: 0.5rem;

  hgroup { display: flex; flex-wrap: wrap; align-items: baseline; gap: 0 1rem; margin-inline-end: auto }
  h1 { font-size: 2rem; letter-spacing: -0.01em; color: var(--primary-text) }
  p { margin: 0; font: italic 1.05rem var(--font-serif); color: var(--muted-foreground) }
}

.details {
  display: grid;
  gap: 1rem;
  padding-top: 1.25rem;

  h2 { font: 700 1.3rem var(--font-serif) }
  h3 { margin: 0; padding-top: 1rem; border-top: 1px solid var(--input); font: 700 1.05rem var(--font-serif) }
}

/* In a shorter window, or with a list of people, the end of a sidebar that stuck could never be reached. */
@media (min-height: 46rem) and (min-width: 60.01rem) {
  .details:not(:has(.people)) { position: sticky; top: 0 }
}

.hearing-fields {
  display: grid;
  gap: 0.85rem;
  align-items: start;

  input, select { width: 100%; background-color: var(--paper) }
  .yesterday { color: var(--day) }
}

.people {
  display: grid;
  gap: 0.6rem 0.85rem;
  margin: 0;
  padding: 0;
  list-style: none;

  li { display: grid; grid-template-columns: minmax(0, 1fr) auto; gap: 0 0.4rem; margin: 0 }
  .tag { grid-column: 1 / -1; font: 0.75rem / 1.8 var(--font-typed); color: var(--muted-foreground); overflow-wrap: anywhere }
  input, select { width: 100%; background-color: var(--paper) }
}

.key {
  display: grid;
  gap: 0.35rem;
  margin: 0;
  padding: 1rem 0 0;
  border-top: 1px solid var(--input);
  list-style: none;
  font-size: 0.8rem;
  color: var(--muted-foreground);

  li { display: grid; grid-template-columns: 6.5rem 1fr; align-items: baseline; justify-items: start; margin: 0 }
  span { font-family: var(--font-serif); font-size: 1rem; animation: none }
}

main > .alert { margin-top: 0.75rem }

.toolbar {
  position: sticky;
  top: 0;
  z-index: 2;
  display: flex;
  flex-wrap: wrap;
  align-items: center;
  gap: 0.5rem 1.5rem;
  padding-block: 0.75rem;
  background: var(--desk);

  .row { --gap: 0.5rem }
  [role="tablist"] { margin: 0 }
}

[role="tabpanel"] { margin: 0; padding: 0 }

.tally {
  display: grid;
  gap: 0.3rem;
  margin-inline-end: auto;

  p { margin: 0; font-size: 0.85rem; font-variant-numeric: tabular-nums }
  progress { width: 100%; height: 4px; background: color-mix(in srgb, var(--foreground) 14%, transparent) }
}

.sheet {
  background: var(--paper);
  border: 1px solid var(--rule);
  border-radius: 3px;
  box-shadow: 0 1px 2px #3a2a1014, 0 12px 32px -12px #3a2a1030;
}

/* The working draft */

.sentences {
  margin: 0;
  padding: 0.75rem 0;
  list-style: none;
  --margin: 3.25rem;
  /* The red line down the margin of a minute book. */
  background-image: linear-gradient(to right, transparent var(--margin), var(--margin-rule) 0 calc(var(--margin) + 1px), transparent 0);

  > li {
    display: grid;
    grid-template-columns: 2.5rem minmax(0, 1fr) auto;
    gap: 0 2rem;
    align-items: baseline;
    margin: 0;
    padding: 0.6rem 1.25rem 0.6rem 0;
    scroll-margin-block: 7rem 5rem;
    outline-offset: -2px;
  }

  > li.starts-paragraph:not(:first-child) { margin-top: 0.6rem; padding-top: 1.2rem; border-top: 1px solid var(--rule) }
  > li.is-next .numeral { color: var(--primary-text); font-weight: 700 }
  > li.is-next .spoken { color: var(--foreground) }
}

.numeral { text-align: end; font: 0.8rem var(--font-typed); color: var(--muted-foreground) }
.spoken { margin: 0; font: 0.92rem / 1.7 var(--font-typed); color: var(--muted-foreground); overflow-wrap: anywhere }
.minute { margin: 0; font: 1.25rem / 1.65 var(--font-serif); overflow-wrap: anywhere }
.note { grid-column: 2 / -1; margin: 0; font: italic 1.05rem / 1.65 var(--font-serif); color: var(--muted-foreground); overflow-wrap: anywhere }

.turn {
  grid-column: 2 / -1;
  margin: 0 0 0.15rem;
  font-size: 0.8rem;
  font-weight: 600;
  color: var(--muted-foreground);
  overflow-wrap: anywhere;

  &.is-witness { color: var(--primary-text) }
}

.is-tense { color: var(--tense) }
.is-person { color: var(--person) }
.is-day { color: var(--day) }
.is-frame { color: var(--muted-foreground) }
.is-clerk { color: var(--primary-text); font-style: italic }
.is-kept { color: var(--foreground); font-weight: 700 }

.is-quotation {
  padding: 0.1em 0.15em;
  border-radius: 3px;
  color: var(--foreground);
  background: color-mix(in srgb, var(--foreground) 7%, transparent);
  box-decoration-break: clone;
}

@media (prefers-reduced-motion: no-preference) {
  .is-tense, .is-person, .is-day { border-radius: 3px; animation: fresh-ink 1.4s ease-out }
}

@keyframes fresh-ink {
  from { background: color-mix(in srgb, currentColor 24%, transparent) }
}

/* Doubts */

.doubt {
  display: inline-flex;
  align-items: baseline;
  gap: 0.1em;
  width: auto;
  padding: 0 0.1em;
  border: 0;
  border-bottom: 1px dashed currentColor;
  border-radius: 0;
  font: inherit;
  line-height: 1.3;
  color: inherit;
  text-align: start;
  cursor: pointer;

  svg { align-self: center; width: 0.65em; height: 0.65em }
  &.is-open { padding-inline: 0.35em 0.25em; border: 1px solid var(--doubt-edge); border-radius: 5px }
}

.doubt.is-open, .to-decide { color: var(--doubt); background: var(--doubt-fill) }
.to-decide { border: 1px solid var(--doubt-edge) }

.readings {
  min-width: 15rem;
  font: 400 0.875rem / 1.4 var(--font-sans);
  color: var(--foreground);

  button { height: auto; padding-block: 0.4rem; white-space: normal }
}

.for-all::after, .for-all::before { display: none }
.doubt-question { margin: 0; padding: 0.4rem 0.6rem; font-weight: 600; color: var(--muted-foreground) }

.reading {
  display: grid;

  span { font: 1.1rem var(--font-serif) }
  small { color: var(--muted-foreground) }
}

/* The original */

.sentences > li > .ghost { color: var(--muted-foreground) }

.remark {
  grid-column: 2 / -1;
  display: flex;
  gap: 0.4rem;
  margin: 0.15rem 0 0;
  font-size: 0.8rem;
  color: var(--muted-foreground);

  svg { flex: none; margin-top: 0.15em }
}

.original {
  grid-column: 2 / -1;
  display: grid;
  gap: 0.75rem;
  margin-top: 0.5rem;
  padding: 0.85rem 1rem;
  border-radius: var(--radius);
  background: color-mix(in srgb, var(--desk) 60%, transparent);

  blockquote { padding: 0; border: 0; color: var(--foreground) }
}

.alterations {
  display: grid;
  grid-template-columns: auto auto auto 1fr;
  gap: 0.15rem 0.75rem;
  margin: 0;
  padding: 0.75rem 0 0;
  border-top: 1px solid var(--rule);
  list-style: none;
  color: var(--muted-foreground);

  li { grid-column: 1 / -1; display: grid; grid-template-columns: subgrid; align-items: baseline; margin: 0 }
  .was { font: 0.85rem var(--font-typed); color: var(--foreground) }
  .now { font: 1.05rem var(--font-serif); animation: none }
}

/* Dialogs */

.outlined { border: 1px solid var(--input); background: var(--paper) }
.footnote { margin-top: 1.25rem; text-align: center; color: var(--muted-foreground) }

dialog h2 { font: 700 1.4rem var(--font-serif) }
dialog footer small { flex: 1 1 14rem; align-self: center }

dialog.testimony {
  width: 50rem;
  max-width: calc(100vw - 1.5rem);

  form { max-width: none }
  textarea { field-sizing: fixed; width: 100%; height: min(15rem, 32vh); font: 0.92rem / 1.6 var(--font-typed) }
  .hearing-fields { grid-template-columns: repeat(auto-fill, minmax(13rem, 1fr)) }
}

dialog.reword {
  width: 54rem;
  max-width: calc(100vw - 1.5rem);

  form { max-width: none }
  .preview { padding: 0.85rem 1rem; border-radius: var(--radius); background: var(--desk) }
}

.glosses { display: flex; flex-wrap: wrap; gap: 0.25rem 0.3rem }

.gloss {
  display: grid;
  grid-template-rows: minmax(1.3rem, auto) minmax(2.2rem, auto) 1.1rem;
  max-width: 100%;

  .was { padding-inline: 0.45rem; font: 0.8rem var(--font-typed); color: var(--muted-foreground) }
  input, select, .locked { padding-block: 0.3rem; font-family: var(--font-serif); font-size: 1.1rem; line-height: 1.4 }
  input, .locked { padding-inline: 0.45rem }
  input, select { field-sizing: content; width: auto; min-width: 1.8rem; max-width: 100%; height: auto }
  .locked { border-radius: var(--radius); font-weight: 700; background: var(--secondary) }
  small { display: flex; align-items: center; gap: 0.2rem; padding-inline: 0.2rem; font-size: 0.68rem; color: var(--muted-foreground) }
  small svg { width: 0.65rem; height: 0.65rem }
}

/* The fair copy */

.fair-copy {
  min-height: 32rem;
  padding: clamp(1.25rem, 6vw, 4rem) clamp(1.25rem, 8vw, 6rem);
  font: 1.2rem / 1.7 var(--font-serif);

  header { display: block; margin-bottom: 2rem; padding-bottom: 1.25rem; border-bottom: 1px solid var(--rule); text-align: center }
  h2 { font: 700 1.7rem var(--font-serif) }
  header p { margin: 0.35rem 0 0; font-style: italic; color: var(--muted-foreground) }
  .paragraph { max-width: none; margin: 0 0 1.1em; overflow-wrap: anywhere }
}

.unfinished {
  margin: 0 0 2rem;
  padding: 0.5rem 0.85rem;
  border-radius: var(--radius);
  font: 0.875rem / 1.4 var(--font-sans);
  color: var(--doubt);
  background: var(--doubt-fill);
  text-align: center;
}

/* On a narrow screen the sentences come first, and the hearing's details follow them. */

@media screen and (max-width: 60rem) {
  .desk { grid-template-columns: minmax(0, 1fr); padding-inline: 1rem }
  .details { order: 1; margin-top: 1rem }
  .hearing-fields, .people, .key { grid-template-columns: repeat(auto-fill, minmax(14rem, 1fr)) }
}

@media screen and (max-width: 40rem) {
  .desk { padding-inline: 0.6rem }
  .masthead { gap: 0.5rem 0.25rem; padding-block: 0.75rem }
  .masthead hgroup { flex-basis: 100% }
  .masthead p { font-size: 0.95rem }
  .masthead .outlined { margin-inline-start: auto }

  .tally { margin-inline: auto 0 }
  .toolbar .row { flex-basis: 100%; flex-wrap: nowrap; justify-content: end }

  .sentences { --margin: 2rem }
  .sentences > li { grid-template-columns: 1.6rem minmax(0, 1fr); gap: 0.15rem 1.1rem; padding-inline-end: 0.75rem }
  .sentences > li > button { grid-column: 2; justify-self: end }
  .minute, .fair-copy { font-size: 1.1rem }

  .alterations { grid-template-columns: auto auto 1fr }
  .alterations small { grid-column: 1 / -1; margin-bottom: 0.3rem }
}

@media print {
  html, body { background: none }
  .desk { display: block; padding: 0 }
  .masthead, .details, .toolbar, .alert, .footnote { display: none }
  .sheet { border: 0; background: none; box-shadow: none }
  .fair-copy { padding: 0; font-size: 12pt }
}
