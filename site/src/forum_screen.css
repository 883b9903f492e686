li small { white-space: normal }
li small > span { white-space: nowrap }
.reminder { gap: 0.5rem }
.filters > :global([role=tablist]) { flex: 1 1 20rem }
.filters > input { flex: 0 1 16rem }

@media (width < 40rem) {
  .filters > input { flex-grow: 1 }
}

/* An earlier release may have saved a title that takes up no room, and it still has to be clicked. */
li .thread-title { display: block }
