.verdict { margin: 0.5rem 0 0; }
.verdict .warning { color: var(--warning); font-weight: 600; }

small { display: block; color: var(--muted-foreground); font-weight: 400; }
