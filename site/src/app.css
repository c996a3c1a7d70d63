/* The checked edge is the pattern on a pantsula shirt. */
.masthead {
  padding: 0 var(--gutter) 2rem;
  background:
    repeating-conic-gradient(var(--sun) 0 25%, var(--night) 0 50%) bottom left / 14px 14px repeat-x,
    var(--night);
  color: var(--foreground);
}

.bar { display: flex; flex-wrap: wrap; align-items: center; gap: 0.25rem 2rem; padding-block: 0.6rem; }
.logo { display: flex; align-items: center; gap: 0.5rem; color: var(--sun); font-size: 1.25rem; }
.tools { display: flex; margin-left: auto; }

.billing { display: grid; grid-template-columns: minmax(0, 10fr) minmax(0, 11fr); gap: 1.25rem 2.5rem; margin-top: 0.5rem; }

main { padding: 0.6rem var(--gutter) 3rem; }

.toolbar {
  display: flex;
  flex-wrap: wrap;
  align-items: center;
  justify-content: space-between;
  gap: 0.6rem;
  margin-bottom: 0.8rem;
}

.toolbar .poster { font-size: 1.1rem; }
.toolbar button { background: var(--sheet); box-shadow: 0 0 0 1px var(--border); }

.workspace { display: grid; grid-template-columns: minmax(0, 1fr) 20rem; align-items: start; gap: 1rem; }

.jump { display: none; margin-bottom: 0.75rem; }

/* The plan drops below the columns, so a link leads to it. */
@media (max-width: 74rem) {
  .jump { display: inline-block; }
  .workspace { grid-template-columns: minmax(0, 1fr); }
}

@media (max-width: 56rem) {
  .billing { grid-template-columns: minmax(0, 1fr); }
}
