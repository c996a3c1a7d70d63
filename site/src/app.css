main { padding: 1.25rem var(--gutter) 3rem; }
