.dateline {
  display: flex;
  flex-wrap: wrap;
  justify-content: space-between;
  gap: 0 1rem;
  padding-block: 0.5rem;
  border-top: 3px solid var(--foreground);
  border-bottom: 1px solid var(--foreground);
  font-size: 0.8125rem;
  letter-spacing: 0.05em;
  text-transform: uppercase;
}

h1 { margin-block: 1.5rem 0.75rem; font-size: clamp(2rem, 5vw, 3rem); line-height: 1.08 }
.introduction { font: italic 1.25rem/1.45 var(--font-heading) }
.edited-by { margin-top: 0.75rem; font-size: 0.875rem }

section { margin-top: 2rem }

.follow-ups {
  padding: 1.25rem clamp(1rem, 3vw, 1.5rem) 0.25rem;
  border-top-color: var(--primary-text);
  background: var(--card);
  box-shadow: 0 0 0 1px var(--border);
}

.story { display: grid; gap: 0.5rem; padding-block: 0.875rem 1.25rem }
.story + .story { padding-top: 1.25rem; border-top: 1px solid var(--border) }
h3 > a { color: inherit; text-decoration: none }
h3 > a:hover { text-decoration: underline }

.standing { --gap: 0.5rem; font-size: 0.8125rem; color: var(--muted-foreground) }
.standing > a { color: inherit; text-decoration: underline }
