.story-so-far { gap: 1.75rem; --step: 2rem }
h2 { font: 700 1.4rem/1.2 var(--font-heading) }
