hgroup p { margin: 0; font-size: 0.75rem; font-weight: 600; letter-spacing: 0.08em; text-transform: uppercase }
hgroup h2 { font-size: 1.9rem; color: var(--ink, var(--muted-foreground)) }
.reasons { display: grid; gap: 0.35rem; margin: 0; padding-inline-start: 1.1rem }

.age-line { display: flex; gap: 3px; padding-bottom: 1.1rem }
.age-band {
  display: flex;
  flex-basis: 0;
  flex-direction: column;
  min-width: 0;
  min-height: 7.5rem;
  padding-block: 0.4rem;
  border-radius: 0.6rem;
  color: var(--ink);
  background: color-mix(in srgb, var(--tint) 55%, transparent);
}
.age-band.chosen { background: var(--tint); box-shadow: inset 0 0 0 2px var(--ink) }
.age-band b { margin-bottom: 0.4rem; font-size: 0.75rem; text-align: center }
.years { display: flex; flex: 1; padding-inline: 2px }
.year { position: relative; display: flex; flex: 1; flex-direction: column; align-items: center; justify-content: end; gap: 2px; min-width: 0 }
.year small { color: inherit; font-size: 0.75rem }
.year.average small { font-weight: 700 }
.year.average::after {
  content: "▲ average";
  position: absolute;
  top: calc(100% + 0.55rem);
  color: var(--foreground);
  font-size: 0.7rem;
  line-height: 1.05;
  text-align: center;
  white-space: pre-line;
  width: 3rem;
}
.dot {
  display: grid;
  place-items: center;
  width: min(1.5rem, 100%);
  aspect-ratio: 1;
  border-radius: 50%;
  color: var(--tint);
  background: var(--ink);
  font-size: 0.7rem;
  font-weight: 700;
  line-height: 1;
}
