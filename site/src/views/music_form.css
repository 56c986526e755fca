.listing { display: grid; grid-template-columns: minmax(0, 1fr); gap: 10px; padding: 0; border: 0; }
.songs { overflow-y: auto; max-height: max(26dvh, 96px); margin: 0; gap: 2px; }
.songs > :global(li) { flex: none; gap: 2px; padding: 2px 4px; }
.pick { flex: 1; justify-content: start; min-width: 0; font-weight: 400; }
.pick[aria-pressed="true"] { color: var(--lamp); font-weight: 600; }
.pick small { margin-inline-start: auto; white-space: nowrap; }
.name { overflow: hidden; text-overflow: ellipsis; white-space: nowrap; }

.fields {
  display: grid;
  grid-template-columns: 2fr 3fr;
  align-items: end;
  gap: 12px;
  padding-top: 16px;
  border-top: 1px solid var(--border);
}

.fields > :not(label) { grid-column: 1 / -1; }
.fields .link { justify-self: start; }
.source { flex: 1 1 8em; overflow-wrap: anywhere; }
