.entry { flex: 1; min-width: 0; gap: 0.75rem }
.source { flex: 1 1 12rem; font-size: 0.875rem }
.count { margin-inline-end: auto }

.background {
  display: grid;
  gap: 0.375rem 1rem;
  align-items: baseline;
  margin: 0;
  padding: 0.75rem 1rem;
  border-radius: var(--radius);
  background: var(--muted);
  font-size: 0.875rem;
}

dd { margin: 0 }
dd > span { display: inline-block }

@media (width >= 40rem) {
  .background { grid-template-columns: 8rem minmax(0, 1fr) }
}
