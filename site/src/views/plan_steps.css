.practices > li { padding-block: 0.55rem; border-top: 1px solid var(--border); }
.practices > li:last-child { padding-bottom: 0; }
header { display: flex; align-items: center; gap: 0.5rem; margin-bottom: 0.2rem; }
h3 { font-size: 1.05rem; }
.gain, .start { flex: none; margin-left: auto; color: var(--tone); }

.step { display: flex; font-size: 0.82rem; }
.minutes { flex: 0 0 3.3rem; color: var(--muted-foreground); font-variant-numeric: tabular-nums; }
.runners { margin-left: 3.3rem; color: var(--muted-foreground); font-size: 0.82rem; }
