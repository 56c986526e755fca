.desk { grid-area: desk; min-width: 0; margin-top: -4px; }

/* This keeps the page from jumping when a shorter list is opened. */
.drawer { min-height: 480px; margin: 0; padding: 10px 0 0; }
