.post {
  display: grid;
  grid-template-columns: auto minmax(0, 1fr);
  gap: 0.75rem;
  padding-bottom: 1rem;
  border-bottom: 1px solid var(--border);
}

.byline { --gap: 0.5rem; min-height: 1.75rem; margin-bottom: 0.25rem }
