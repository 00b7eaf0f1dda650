.copies { margin: 0; padding: 0; list-style: none; outline: none }
.copies:empty { display: none }
.copies li { margin: 0; padding-block: 0.35rem 0.75rem; border-bottom: 1px solid var(--border) }

header { display: flex; gap: 0.4rem; align-items: center; color: var(--print) }
.license header { color: var(--license) }
.state { flex: 1; color: var(--muted-foreground) }

.fields { display: grid; grid-auto-flow: column; grid-template-columns: 11rem; grid-auto-columns: minmax(0, 1fr); gap: 0.6rem }
.fields :global(label) { gap: 0.15rem; font-size: 0.8rem }
.fields :global(input) { width: 100% }

.circulation { display: flex; gap: 0.5rem; width: fit-content; margin-top: 0.5rem; border-radius: var(--radius) }
.circulation:focus-visible { outline: 2px solid var(--ring); outline-offset: 2px }

.adders { display: grid; grid-template-columns: 1fr 1fr; gap: 0.5rem }
