@import "stet/look";

@palette { color: #1f5c4d; gray: warm }

:root {
  --font-heading: "Iowan Old Style", "Palatino Linotype", Palatino, Charter, Georgia, serif;
  --font-stamp: ui-monospace, "SF Mono", Menlo, Consolas, monospace;
  --paper: light-dark(#f6f2e9, #171614);
  --slip: light-dark(#fff9e6, #26221a);
  --slip-edge: light-dark(#e5d9b6, #433b2a);
  --stamp-red: light-dark(#b3302a, #ff9184);
  --stamp-blue: light-dark(#3b4a8c, #a9b6f5);
  --panel: light-dark(#fff, #201f1c);
  --print: light-dark(#1f6b58, #6fc7ad);
  --print-wash: light-dark(#cfe8dd, #1f4a3e);
  --license: light-dark(#5546a8, #b6a9fb);
  --license-wash: light-dark(#e0dbf8, #3a3366);
}

html, body { background: var(--paper) }
h2, h3 { font-family: var(--font-heading) }

.masthead, .book-bar, .workspace { max-width: 96rem; margin-inline: auto; padding-inline: 1.5rem }

.masthead { display: flex; flex-wrap: wrap; gap: 0.5rem 1rem; align-items: center; padding-block: 1rem }
.masthead h1 { display: flex; gap: 0.5rem; align-items: center; margin: 0; font-size: 1.5rem }
.masthead h1 svg { color: var(--primary-text) }
.masthead p { margin: 0; color: var(--muted-foreground) }
.toolbar { display: flex; gap: 0.25rem; align-items: center; margin-inline-start: auto }

.workspace { display: grid; grid-template-columns: minmax(0, 1fr); gap: 1.25rem; padding-bottom: 3rem }
.headline, .details { container-type: inline-size }
.details { display: grid; grid-template-columns: minmax(0, 1fr); gap: 1.25rem; align-content: start }

.panel { padding: 1rem 1.25rem; border: 1px solid var(--border); border-radius: var(--radius); background: var(--panel) }
.panel > header { display: flex; flex-wrap: wrap; gap: 0.5rem 1rem; align-items: center; justify-content: space-between; margin-bottom: 0.75rem }
.panel h2 { margin: 0; font-size: 1.25rem }

/* A question or a notice quotes a title or a name, which may be one long word. */
dialog.confirm, .toast { overflow-wrap: anywhere }

/* On a wide screen the entries stay beside the results that they change. */
@media (width >= 60rem) {
  .workspace { grid-template: auto 1fr / 21rem minmax(0, 1fr) }
  .entries { grid-area: 1 / 1 / span 2; position: sticky; top: 1rem; align-self: start; max-height: calc(100dvh - 2rem); overflow-y: auto }
  /* What doesn't fit is scrolled to. A stack would otherwise squeeze its parts to make room. */
  .entries > * { flex-shrink: 0 }
}

@media (width < 40rem) {
  .masthead, .book-bar, .workspace { padding-inline: 0.75rem }
  .panel { padding-inline: 0.85rem }
}
