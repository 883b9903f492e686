.suggestion { display: grid; grid-template-columns: minmax(0, 1fr) auto; gap: 0.75rem; align-items: start }
.suggestion .thread-title { font-size: 1rem }
.bar { height: 4px; margin-top: 0.125rem; border-radius: 2px; background: var(--chart-1) }
