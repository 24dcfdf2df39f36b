pre { margin: 0; font-size: 0.75rem; }
.empty { padding: 1rem; }
