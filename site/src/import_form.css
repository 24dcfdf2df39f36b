.empty { padding: 0.25rem 1rem 1rem; }
