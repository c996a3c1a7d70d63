.roll-call { --figure-width: 4rem; --tone: #fff6; min-width: 0; margin: 0; padding: 0; border: 0; }
.crowded { --figure-width: 2.2rem; }

legend { display: flex; flex-wrap: wrap; align-items: baseline; gap: 0 0.75rem; margin-bottom: 0.5rem; padding: 0; }
legend .poster { font-size: 1.2rem; }
small { color: var(--muted-foreground); font-weight: 400; }

.dancers { display: grid; grid-template-columns: repeat(auto-fill, minmax(5rem, 1fr)); gap: 0.35rem; width: 100%; }

label {
  position: relative;
  display: flex;
  flex-direction: column;
  align-items: center;
  justify-content: center;
  gap: 0;
  padding: 0.6rem 0.2rem 0.45rem;
  border-radius: 10px;
  background: radial-gradient(ellipse 70% 60% at 50% 40%, #ffc71430, transparent), #ffffff0d;
  cursor: pointer;
  line-height: 1.35;
}

label:hover { box-shadow: inset 0 0 0 1px var(--sun); }
label.away { background: none; outline: 1px dashed #fff4; outline-offset: -1px; }
label.away :global(svg) { filter: grayscale(1); opacity: 0.3; }

input { position: absolute; top: 0.4rem; left: 0.4rem; margin: 0; }
.name { max-width: 100%; margin-top: 0.25rem; overflow: hidden; text-overflow: ellipsis; white-space: nowrap; }
.effect { font-size: 0.72rem; }
.matters { color: var(--sun); }

@media (max-width: 34rem) {
  .roll-call { --figure-width: 2.2rem; }
}
