.voyages { width: min(54rem, 94vw); max-width: none }

.charts, #shelf {
  display: grid;
  grid-template-columns: repeat(auto-fill, minmax(min(14rem, 45%), 1fr));
  gap: 0.7rem;
}

.chart {
  position: relative;
  display: grid;
  grid-template-columns: 100%;
  align-content: start;
  gap: 0.1rem;
  padding: 0.5rem;
  border-radius: 14px;
  background: var(--background);
  text-align: start;
  white-space: normal;
}

.chart:hover { background: var(--card-highlight) }
.chart[aria-current="true"] { box-shadow: 0 0 0 2px var(--player) }

canvas {
  width: 100%;
  aspect-ratio: var(--lagoon-shape);
  margin-bottom: 0.3rem;
  border-radius: 8px;
}

strong { font: 700 1.1rem var(--font-heading) }
.rival { color: var(--rival) }

.record {
  position: absolute;
  top: 0.8rem;
  left: 0.8rem;
  padding: 0.1rem 0.6rem;
  border-radius: 1rem;
  background: #54209f;
  font-weight: 600;
}

h3 { margin: 1.2rem 0 0.5rem }
h3 small { font-weight: 400 }
#shelf { outline: none }

.shelved {
  display: grid;
  grid-template: 1fr auto / minmax(0, 1fr) minmax(0, 1fr);
  border-radius: 14px;
  background: var(--background);
}

.shelved .chart { grid-column: span 2 }
.shelved .ghost { margin: 0.25rem; padding-inline: 0 }
.shelved strong { overflow-wrap: anywhere; white-space: pre-wrap }
