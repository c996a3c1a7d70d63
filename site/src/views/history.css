.runs { display: grid; gap: 0.5rem; padding-block: 0.4rem; }
.runs p { display: flex; flex-wrap: wrap; gap: 0.2rem; }
.runs b { flex-basis: 100%; }
.runs .tag { font-weight: 400; white-space: normal; }
