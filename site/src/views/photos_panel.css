.titled { display: inline-flex; align-items: center; gap: 12px; vertical-align: middle; }
.thumbnail { flex: none; overflow: hidden; width: 58px; height: 38px; border-radius: 4px; }
.actions { display: flex; justify-content: end; gap: 4px; }
.set-aside { color: #a5a0cf; font-style: italic; white-space: nowrap; }
.drop { padding: 0; border: 0; }
