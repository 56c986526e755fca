.extra { margin-inline-end: auto; }
