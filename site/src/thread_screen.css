/* With no room for a sidebar, the outcome goes above the posts, and the rest below them. */
@media (width < 56rem) {
  aside { display: contents }
  aside > :global(.outcome) { order: -1 }
}
