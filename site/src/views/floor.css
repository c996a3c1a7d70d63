.floor {
  display: flex;
  flex-wrap: wrap;
  align-items: end;
  justify-content: center;
  row-gap: 0.4rem;
  padding: 0.6rem 0.15rem 0.35rem;
  border-radius: 6px;
  background: radial-gradient(ellipse 75% 60% at 50% 75%, var(--tint), transparent), var(--paper);
}

.floor > li {
  display: flex;
  flex-direction: column;
  align-items: center;
  min-width: 0;
  line-height: 1.3;
}

.single-row > li { max-width: 5rem; }

.who, small { max-width: 100%; overflow: hidden; text-overflow: ellipsis; white-space: nowrap; }
.who { margin-top: 0.15rem; font-size: 0.7rem; letter-spacing: -0.01em; }
.who.weak { padding-inline: 0.2rem; border-radius: 4px; background: var(--tone); color: var(--sheet); }

small { color: var(--muted-foreground); font-size: 0.7rem; }
small :global(svg) { width: 0.7rem; height: 0.7rem; vertical-align: -0.1rem; }

.problems { font-size: 0.8rem; line-height: 1.4; }
