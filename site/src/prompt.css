.prompt {
  display: flex;
  flex-wrap: wrap;
  align-items: center;
  gap: 0.75rem 1.5rem;
  padding: 1rem 1.25rem;
  border-radius: var(--radius);
  background: var(--selected);
}
.prompt p { flex: 1 1 16rem; max-width: none; margin: 0; font-size: 1.05rem }
.prompt strong { display: block }
.prompt:not(:has(a)) { background: var(--muted); color: var(--muted-foreground) }
