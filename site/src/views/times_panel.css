.seen { color: var(--lamp); }
.glimpsed { color: #e3a44f; }
.left_out { color: var(--missing); }
.unphotographed, .set_aside { color: #a5a0cf; }

.measure { display: inline-flex; align-items: center; gap: 10px; }
.bar { width: 22vw; height: 8px; border-radius: 4px; background: var(--muted); }
.bar i { display: block; height: 100%; border-radius: inherit; background: currentColor; }
.seconds { min-width: 4em; color: var(--foreground); }

.good-look { display: flex; align-items: center; gap: 8px; font-weight: 400; white-space: nowrap; }
.good-look select { width: auto; }
.method { color: var(--muted-foreground); }
