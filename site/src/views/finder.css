.finder { flex: 0 1 230px; }

.followed {
  display: flex;
  align-items: center;
  gap: 2px;
  margin: 0;
  padding-left: 12px;
  border-radius: 16px;
  background: var(--accent);
}

@media (width < 860px) {
  .finder { flex-grow: 1; }
}
