input[type="range"] { width: 100%; margin: 0.5rem 0 0; }
