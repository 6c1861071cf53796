/* A certificate is paper, so it keeps its colors in the dark. */
.certificates { display: grid; grid-template-columns: repeat(auto-fill, minmax(min(24rem, 100%), 1fr)); gap: 1rem }
.certificate {
  display: grid;
  gap: 0.5em;
  place-content: center;
  justify-items: center;
  min-height: 19em;
  padding: 1.5em;
  border: 0.6em solid transparent;
  color: #3d0f45;
  background: linear-gradient(#fffdf8, #fffdf8) padding-box, var(--metal) border-box;
  outline: 1px solid #3d0f4540;
  outline-offset: -1.1em;
  font-family: var(--font-heading);
  text-align: center;
  overflow-wrap: anywhere;
  break-inside: avoid;
  print-color-adjust: exact;
}
.certificate > * { margin: 0 }
.certificate h2 { color: inherit; font-size: 2.3em; line-height: 1.1 }
.occasion, .standing { font: 600 0.8em var(--font-sans); letter-spacing: 0.1em; text-transform: uppercase }
.standing { color: #a21c6b }
.award { font-size: 1.25em; font-style: italic }
.medal { display: grid; place-items: center; width: 4em; height: 4em; margin-block: 0.4em; border-radius: 50%; background: var(--metal) }
.medal :global(svg) { width: 2em; height: 2em }

@media print {
  .certificates { display: block }
  .certificate { height: 115mm; margin-bottom: 6mm; font-size: 14pt }
}
