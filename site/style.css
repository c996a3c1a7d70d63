@import "stet/look";

@palette { color: #ffc714; gray: warm; buttons: ink }

:root {
  --radius: 8px;
  --font-poster: "Avenir Next Condensed", "Bahnschrift Condensed", "Roboto Condensed", "Arial Narrow",
    "Liberation Sans Narrow", sans-serif-condensed, sans-serif;
  --sun: #ffc714;
  --night: #191613;
  --paper: light-dark(#f6f1e7, #14120f);
  --well: light-dark(#ece5d6, #1e1b17);
  --sheet: light-dark(#fff, #2a2621);
  --outline: light-dark(#191613, #5c5344);
  --gutter: max(1rem, calc((100% - 86rem) / 2), 2.5%);
}

html, body { background: var(--paper); }

:root:has(:modal) { overflow: hidden; }

h1, h2, h3, .poster {
  font-family: var(--font-poster);
  font-weight: 700;
  letter-spacing: 0.01em;
  margin: 0;
  line-height: 1.1;
  text-transform: uppercase;
}

p { margin: 0; }
h2 { font-size: 1.35rem; }
h3 { font-size: 1.15rem; }

.bare { list-style: none; margin: 0; padding: 0; }

/* Stages, grips and outcomes share three tones, so a color means the same thing everywhere. */
.tone-ready, .tone-fresh, .tone-sharp {
  --tone: light-dark(#14713d, #6fdc98);
  --tint: light-dark(#dff3e2, #1c3626);
}

.tone-cleaning, .tone-rusty, .tone-shaky {
  --tone: light-dark(#965000, #ffbb55);
  --tint: light-dark(#fdeecd, #40300f);
}

.tone-learning, .tone-unknown, .tone-rough {
  --tone: light-dark(#b52a2f, #ff9490);
  --tint: light-dark(#fde5e0, #432220);
}

.tag {
  display: inline-flex;
  align-items: center;
  gap: 0.25rem;
  padding: 0.1rem 0.5rem;
  border-radius: 1rem;
  background: var(--tint);
  color: var(--tone);
  font-size: 0.75rem;
  font-weight: 600;
  white-space: nowrap;
}

/* A wrapping row of names to tick. */
.chips { display: flex; flex-wrap: wrap; gap: 0.35rem; }
.chips > .caption { flex-basis: 100%; font-weight: 500; }

.chips > label {
  display: flex;
  align-items: center;
  gap: 0.35rem;
  padding: 0.2rem 0.6rem 0.2rem 0.4rem;
  border: 1px dashed var(--input);
  border-radius: 6px;
  color: var(--muted-foreground);
  cursor: pointer;
}

.chips input { margin: 0; }
.chips > label:has(:checked) { border-color: transparent; background: var(--well); color: inherit; }

.field-pair { display: grid; grid-template-columns: minmax(0, 1fr) 10rem; align-items: start; gap: 0.75rem; }

@media (max-width: 34rem) {
  .field-pair { grid-template-columns: minmax(0, 1fr); }
}

.segmented.toned > button { flex: 1; padding-inline: 0.4rem; }
.segmented.toned > [aria-pressed="true"] { background: var(--tone); color: var(--sheet); }

.panel {
  display: grid;
  grid-template-columns: minmax(0, 1fr);
  gap: 0.9rem;
  padding: 1rem;
  border-radius: 12px;
  background: var(--background);
  box-shadow: 0 0 0 1px var(--border);
}
