.parts { display: grid; gap: 0.4rem; }
.part { display: flex; gap: 0.25rem; }
.part input { flex: 1; min-width: 0; }
.add { justify-self: start; }
