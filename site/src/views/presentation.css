dialog {
  width: 100vw;
  max-width: none;
  height: 100dvh;
  max-height: none;
  margin: 0;
  padding: 0;
  border: 0;
  border-radius: 0;
}

.hall, .projected { position: absolute; inset: 0; margin: 0; background: #0a0913; }
.projected :global(.screen) { width: 100%; height: 100%; aspect-ratio: auto; }
.waiting { visibility: hidden; }

.controls { position: absolute; top: 0; left: 0; display: flex; gap: 8px; padding: 16px 15vw 15vh 16px; }

/* The buttons are shown for a moment, and then only to a pointer that goes looking for them. */
.playing .controls:not(:hover) { animation: fade 0.6s 1.5s forwards; }

@keyframes fade {
  to { opacity: 0; }
}
