.runs { display: grid; gap: 0.5rem; padding-block: 0.4rem; }
.runs p { display: flex; flex-wrap: wrap; gap: 0.2rem; }
.runs b { flex-basis: 100%; }
.runs .tag { font-weight: 400; white-space: normal; }
.day + p { font-weight: 400; }

/* On a phone each row is a card, whose parts need its whole width. */
@media (max-width: 40rem) {
  #logbook :global(td:has(.runs, .came)) { grid-column: 1 / -1; flex-basis: 100%; }
  button.icon { margin: 0; }
}
