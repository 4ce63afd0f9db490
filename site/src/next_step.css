.stages {
  display: flex;
  flex-wrap: wrap;
  gap: 0.5rem 2rem;
  margin: 0;
  padding: 0;
  list-style: none;
}
.stages li {
  display: flex;
  align-items: center;
  gap: 0.5rem;
  margin: 0;
  color: var(--muted-foreground);
}
.stages [aria-current] { color: var(--foreground); font-weight: 600 }
.stages [aria-current] .ordinal { background: var(--primary); color: var(--primary-foreground) }
