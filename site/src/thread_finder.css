.finder { display: grid }
.match { display: grid; max-width: min(28rem, 100vw - 3rem); padding-block: 0.25rem; white-space: normal; overflow-wrap: anywhere }
.opening { overflow: hidden; text-overflow: ellipsis; white-space: nowrap }
.turn { font-weight: 600; color: var(--primary-text) }

/* The sign that there are more stays in sight while the list scrolls. */
:global([role=option]):has(> .older) { position: sticky; bottom: -4px; background: var(--popover); border-top: 1px solid var(--border); border-radius: 0 }
:global([role=option][aria-selected=true]):has(> .older) { background: var(--muted) }
:global([role=option]):has(> .match) { scroll-margin-bottom: 2.5rem }
