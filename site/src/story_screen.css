.story-so-far { gap: 1.75rem; --step: 2rem }
h2 { margin: 0 }
