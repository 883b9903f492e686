.sections { gap: 2rem }
h2 { font-size: 1.25rem }

/* These make the sortable rows look like the follow-ups' cards. */
.picks :global(ul) { gap: 1rem }
.picks :global(ul > li) { align-items: start; padding-block: 1.25rem; padding-inline-end: 1.25rem; border-radius: 10px }

.placeholder {
  padding: 1.25rem;
  border: 1px dashed var(--input);
  border-radius: var(--radius);
  color: var(--muted-foreground);
  text-align: center;
}
