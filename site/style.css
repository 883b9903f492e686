@import "stet/look";

/* Ink and rust on warm paper. */
@palette { color: #a8431c; gray: warm; buttons: ink }

:root {
  --font-heading: "Iowan Old Style", Charter, "Palatino Linotype", Georgia, "Liberation Serif", serif;
  --font-size: 15px;
  --radius: 6px;
}

main.flow { max-width: 70rem; overflow-wrap: anywhere }
h1 { font-size: 2rem }
.brand { font: 700 1.25rem var(--font-heading) }
.own-name { max-width: 12rem; overflow: hidden; text-overflow: ellipsis }

.reading-width { width: 100%; max-width: 44rem; margin-inline: auto }
.with-sidebar { display: grid; grid-template-columns: minmax(0, 1fr); gap: 2rem 3rem; align-items: start }

@media (width >= 56rem) {
  .with-sidebar { grid-template-columns: minmax(0, 1fr) 20rem }
}

/* Text that someone typed keeps its line breaks. */
.typed { white-space: pre-wrap }
textarea.tall { min-height: 12rem }
.thread-title { font: 700 1.125rem/1.3 var(--font-heading); color: var(--foreground); text-decoration: none }
a.thread-title:hover { color: var(--primary-text) }

.sign-in { width: 100%; max-width: 24rem; margin-inline: auto }
.signed-out { visibility: hidden }
.sign-in-again { width: 26rem; border: 0; background: none; box-shadow: none }
.sign-in-again[open] { display: grid; gap: 1rem }
.sign-in-again > .row { order: -1 }
.sign-in-again::backdrop { background: var(--background) }
fieldset[name=code] { display: contents }
