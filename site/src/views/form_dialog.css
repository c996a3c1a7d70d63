.form-dialog { width: 38rem; padding-bottom: 0; scroll-padding-bottom: 6rem; }

/* The buttons stay in reach while a long form scrolls. */
footer {
  position: sticky;
  bottom: 0;
  padding-block: 0.75rem 1rem;
  border-top: 1px solid var(--border);
  background: var(--popover);
}

footer p { flex-basis: 100%; }
