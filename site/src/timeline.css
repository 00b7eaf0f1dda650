#timeline { scroll-margin-top: 1rem }

.plot {
  display: grid;
  grid-template-columns: auto 1fr;
  max-height: 32rem;
  overflow: auto;
  font-size: 0.85rem;
  isolation: isolate;
}

/* The dates and the copies' names stay in sight while the loans scroll under them. */
.axis, .names, .corner { position: sticky; background: var(--panel) }
.axis { top: 0; z-index: 3; height: 1.6rem; border-bottom: 1px solid var(--border) }
.names { left: 0; z-index: 3; padding-right: 0.75rem; border-right: 1px solid var(--foreground) }
.corner { top: 0; left: 0; z-index: 4 }

.tick { position: absolute; padding-left: 0.3rem; color: var(--muted-foreground); white-space: nowrap }
.tick.today { color: var(--foreground); font-weight: 600 }

.lane-name, .bar, .key { --ink: var(--print); --wash: var(--print-wash) }
.license { --ink: var(--license); --wash: var(--license-wash) }

.lane-name {
  display: grid;
  grid-template-columns: auto 1fr;
  column-gap: 0.4rem;
  align-content: center;
  align-items: center;
  height: var(--lane);
  color: var(--ink);
  line-height: 1.2;
  white-space: nowrap;
}

.lane-name small { grid-column: 2; font-size: 0.72rem; color: var(--muted-foreground) }
.lane-name .new { color: var(--stamp-red); font-weight: 600 }

.field { position: relative; padding-bottom: 1.1rem; overflow: hidden }
.rule, .field .range { position: absolute; inset-block: 0 }
.rule { border-left: 1px solid var(--border) }

.range {
  background: color-mix(in srgb, var(--stamp-red) 11%, transparent);
  border-inline: 1px solid color-mix(in srgb, var(--stamp-red) 35%, transparent);
}

/* This is drawn before the bars, so it shows between them and never crosses their words. */
.deadline { position: absolute; inset-block: 0; border-left: 2px solid var(--stamp-blue) }
.deadline span { position: absolute; bottom: 0; padding-inline: 0.3rem; font-size: 0.75rem; font-weight: 600; color: var(--stamp-blue) }
.deadline.flipped span { right: 0 }

.track { position: relative; height: var(--lane) }

/* Each loan is an arrow that points into the next one. */
.bar, .busy {
  --point: 7px;
  --overlap: 4px;
  position: absolute;
  display: flex;
  align-items: center;
  box-sizing: content-box;
  height: calc(var(--lane) - 12px);
  min-height: 0;
  margin-top: 6px;
  padding: 0 var(--overlap) 0 0;
  border: 0;
  border-radius: 0;
  white-space: nowrap;
  clip-path: polygon(0 0, calc(100% - var(--point)) 0, 100% 50%, calc(100% - var(--point)) 100%, 0 100%, var(--point) 50%);
}

.bar span, .busy span { position: relative; padding-inline: 0.8rem 0.3rem; overflow: hidden; text-overflow: ellipsis }

.busy { container-type: inline-size; background: var(--muted); color: var(--muted-foreground) }
.busy { clip-path: polygon(0 0, calc(100% - var(--point)) 0, 100% 50%, calc(100% - var(--point)) 100%, 0 100%) }
.busy:focus-visible { outline-offset: -3px }
.busy.on-order { font-style: italic }

@container (width < 4.4rem) {
  .busy span { display: none }
}

.bar { background: var(--wash); color: var(--foreground); cursor: pointer }
.bar b { color: var(--ink) }
.bar:hover { filter: brightness(0.95) saturate(1.4) }
.bar[aria-pressed="true"] { --wash: var(--stamp-red); --ink: var(--panel); z-index: 1; color: var(--panel); font-weight: 600 }
.bar i { position: absolute; inset-block: 0 }
.bar .pickup { left: 0 }
.bar .overdue { right: var(--overlap) }

.pickup { --shade: color-mix(in srgb, var(--ink) 30%, transparent); background-image: linear-gradient(var(--shade), var(--shade)) }
.overdue { background-image: repeating-linear-gradient(120deg, transparent 0 3px, color-mix(in srgb, var(--ink) 45%, transparent) 3px 4.5px) }

.expired {
  position: absolute;
  inset-block: 12px;
  display: flex;
  gap: 0.25rem;
  align-items: center;
  padding-inline: 0.7rem 0.3rem;
  background: var(--panel);
  color: var(--muted-foreground);
}

.story { margin: 0.5rem 0 0; overflow-wrap: anywhere }
.alert { margin: 0.75rem 0 0 }

.legend { display: flex; flex-wrap: wrap; gap: 0.25rem 1.1rem; margin: 0.75rem 0 0; padding: 0; list-style: none; font-size: 0.8rem; color: var(--muted-foreground) }
.legend li { display: flex; gap: 0.4rem; align-items: center; margin: 0 }
.key { width: 1.1rem; height: 0.8rem }
.key:not(.range) { background-color: var(--wash) }
.key.out { --wash: var(--muted); border: 1px solid var(--border) }

@media (prefers-reduced-motion: no-preference) {
  .bar, .busy, .expired, .field .range { transition: 0.35s ease; transition-property: top, left, width }
}
