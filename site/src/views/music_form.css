.source { flex: 1 1 8em; overflow-wrap: anywhere; }
