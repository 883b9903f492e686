@import "stet/look";

/* Ink and rust on warm paper. */
@palette { color: #a8431c; gray: warm; buttons: ink }

:root {
  --font-heading: "Iowan Old Style", Charter, "Palatino Linotype", Georgia, "Liberation Serif", serif;
  --radius: 6px;
}

main.flow { max-width: 70rem; overflow-wrap: anywhere }
h1 { font-size: 2rem }
.brand { font: 700 1.25rem var(--font-heading) }
.own-name { max-width: 12rem; overflow: hidden; text-overflow: ellipsis }

.sign-in { width: 100%; max-width: 24rem; margin-inline: auto }
.signed-out { visibility: hidden }
.sign-in-again { width: 26rem; border: 0; background: none; box-shadow: none }
.sign-in-again[open] { display: grid; gap: 1rem }
.sign-in-again > .row { order: -1 }
.sign-in-again::backdrop { background: var(--background) }
fieldset[name=code] { display: contents }
