.sections { gap: 2rem }
h2 { font-size: 1.25rem }

.placeholder {
  padding: 1.25rem;
  border: 1px dashed var(--input);
  border-radius: var(--radius);
  color: var(--muted-foreground);
  text-align: center;
}
