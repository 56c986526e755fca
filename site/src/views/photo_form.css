img { width: 100%; max-height: 220px; object-fit: contain; }
