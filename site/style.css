@import "stet/look";

/* Ink and rust on warm paper. */
@palette { color: #a8431c; gray: warm; buttons: ink }

:root {
  --font-heading: "Iowan Old Style", Charter, "Palatino Linotype", Georgia, "Liberation Serif", serif;
  --font-size: 15px;
  --radius: 6px;
}

main, dialog { overflow-wrap: anywhere }
form > footer { align-items: center; padding-top: 0; border-top: 0 }
h1 { font-size: 2rem }
.brand { font: 700 1.25rem var(--font-heading) }
.own-name { max-width: 12rem; overflow: hidden; text-overflow: ellipsis }

.reading-width { width: 100%; max-width: 44rem; margin-inline: auto }
.reading-width form, .with-sidebar form { max-width: none }
.with-sidebar { display: grid; grid-template-columns: minmax(0, 1fr); gap: 2rem 3rem; align-items: start }

@media (width >= 56rem) {
  .with-sidebar { grid-template-columns: minmax(0, 1fr) 21rem }
}

.kicker {
  font: 700 0.75rem/1.4 var(--font-sans);
  letter-spacing: 0.08em;
  text-transform: uppercase;
  color: var(--primary-text);
}

/* Each item has a dot, and a line that leads to the next one. */
.timeline { list-style: none; margin: 0; padding: 0 }
.timeline > li { position: relative; display: grid; gap: 0.375rem; padding-inline-start: 1.375rem }
.timeline > li:not(:last-child) { padding-bottom: var(--step, 1.125rem) }
.timeline > li::before, .timeline > li:not(:last-child)::after { content: ""; position: absolute }
.timeline > li::before { inset-inline-start: 0; top: 0.4rem; width: 9px; height: 9px; border-radius: 50%; background: var(--primary-text) }
.timeline > li::after { inset-inline-start: 4px; inset-block: 1.25rem -0.125rem; width: 1px; background: var(--input) }

/* Text that someone typed keeps its line breaks. */
.typed { white-space: pre-wrap }
textarea.tall { min-height: 12rem }
.captioned { display: grid; gap: 0.125rem; justify-items: start }
.headline { font: 700 1.375rem/1.25 var(--font-heading) }
.story-line { font: 1.125rem/1.5 var(--font-heading) }
.thread-title { font: 700 1.125rem/1.3 var(--font-heading); color: var(--foreground); text-decoration: none }
a.thread-title:hover { color: var(--primary-text) }

.sign-in { width: 100%; max-width: 24rem; margin-inline: auto }
.signed-out { visibility: hidden }
.sign-in-again { width: 26rem; border: 0; background: none; box-shadow: none }
.sign-in-again[open] { display: grid; gap: 1rem }
.sign-in-again > .row { order: -1 }
.sign-in-again::backdrop { background: var(--background) }
fieldset[name=code] { display: contents }
