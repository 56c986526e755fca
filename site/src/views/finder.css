.finder { flex: 0 1 250px; }
.finder :global(input) { width: 100%; }

.followed {
  display: flex;
  align-items: center;
  gap: 2px;
  margin: 0;
  padding-left: 12px;
  border-radius: 16px;
  background: var(--accent);
}

@media (width < 860px) {
  .finder { flex-grow: 1; }
}
