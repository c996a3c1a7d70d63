.practices > li { padding-block: 0.55rem; border-top: 1px solid var(--border); }
.practices > li:last-child { padding-bottom: 0; }
header { display: flex; align-items: center; gap: 0.5rem; margin-bottom: 0.2rem; }
h3 { font-size: 1.05rem; }
.gain, .start { flex: none; margin-left: auto; color: var(--tone); }

.step { display: flex; font-size: 0.82rem; }
.minutes { flex: 0 0 3.3rem; color: var(--muted-foreground); font-variant-numeric: tabular-nums; }
.runners { margin-left: 3.3rem; color: var(--muted-foreground); font-size: 0.82rem; }

/* The band sticks out, so that its minutes line up with the rest. */
.water-break {
  align-items: center;
  margin: 0.35rem -0.5rem;
  padding: 0.35rem 0.5rem;
  border-radius: 6px;
  background: light-dark(#d6ecfb, #143750);
  color: light-dark(#0b4a78, #b5e0ff);
  font-weight: 700;
}

.water-break:last-child { margin-bottom: 0; }
.water-break .minutes { color: inherit; }
.water-break > span:nth-child(2) { flex: 1; }
