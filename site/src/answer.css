/* The card is dressed as the date slip in the back of a library book. */
.answer {
  display: grid;
  grid-template-columns: minmax(0, 1fr) auto;
  gap: 1rem 2rem;
  align-items: center;
  padding: 1.1rem 1.75rem 0.75rem;
  border: 1px solid var(--slip-edge);
  border-top: 4px double var(--stamp-red);
  border-radius: 3px 3px var(--radius) var(--radius);
  background: var(--slip);
}

.eyebrow { margin: 0 0 0.25rem; color: var(--muted-foreground); overflow-wrap: anywhere }
cite { font-family: var(--font-heading); font-size: 1.08em; color: var(--foreground) }
h2 { margin: 0; font-size: 1.6rem; line-height: 1.2; font-weight: 500; overflow-wrap: anywhere }
h2 em { font-style: normal; font-weight: 700; color: var(--stamp-red) }

.alert { grid-column: 1 / -1; margin: 0 0 0.35rem; border-inline-start: 4px solid var(--stamp-red) }

.picker { display: grid; grid-template-columns: 1fr 1fr; margin-top: 0.75rem }
.picker input { grid-column: 1 / -1; width: 100%; accent-color: var(--stamp-red) }
.picker small { color: var(--muted-foreground) }
.picker small:last-child { text-align: end }

.dates { display: grid; gap: 0.5rem; justify-items: center }
.stamps { display: flex; gap: 0.75rem; align-items: center; justify-content: center; margin: 0 }

.stamp {
  /* The width is fixed so that the slider doesn't change size while it's being dragged. */
  width: 8.9rem;
  padding-block: 0.5rem;
  border: 2px solid;
  border-radius: 6px;
  color: var(--stamp-blue);
  font-family: var(--font-stamp);
  text-align: center;
  white-space: nowrap;
  rotate: -3deg;
}

.stamp dt, .stamp dd { margin: 0; color: inherit; font-size: 0.75rem }
.stamp dt { font-weight: 700; letter-spacing: 0.18em; text-transform: uppercase }
.stamp .date { font-size: 0.95rem; font-weight: 700; text-transform: uppercase }
.stamp.late { rotate: 2.5deg }
.stamp.typical { width: 11.6rem; padding-block: 0.75rem; border: 5px double; color: var(--stamp-red); rotate: -1deg }
.stamp.typical .date { font-size: 1.3rem }

@container (width < 60rem) {
  .answer { grid-template-columns: minmax(0, 1fr) }
}

@container (width < 34rem) {
  .answer { padding: 1rem }
  h2 { font-size: 1.4rem }
  .stamps { flex-wrap: wrap }
  .stamp.typical { order: -1; margin-inline: calc(50% - 7rem); width: 14rem }
}
