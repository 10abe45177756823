.map { overflow: hidden }

footer {
  display: flex;
  flex-wrap: wrap;
  align-items: center;
  justify-content: space-between;
  gap: 0.5rem 1.5rem;
  padding: 0.5rem 1rem;
  border-top: 1px solid var(--border);
  color: var(--muted-foreground);
  font-size: 0.8125rem;
}

.legend { display: flex; flex-wrap: wrap; gap: 0.25rem 1rem; margin: 0; padding: 0; list-style: none }
.legend li { display: flex; align-items: center; gap: 0.375rem; margin: 0 }
.legend li::before { content: ""; width: 1rem; height: 0.5rem; border-radius: 2px; background: var(--ink) }
.shadow { --ink: color-mix(in srgb, var(--foreground) 20%, transparent) }
