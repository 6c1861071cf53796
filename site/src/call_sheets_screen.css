.call-sheets { display: grid; grid-template-columns: repeat(auto-fill, minmax(min(24rem, 100%), 1fr)); gap: 1rem; align-items: start }
.call-sheet { overflow-wrap: anywhere }
.call-sheet ol { margin-block: 0.75rem }
.call-sheet li { break-inside: avoid }
.clock { font-size: 1.2em; font-weight: 600; font-variant-numeric: tabular-nums; text-align: end }
.note { margin: 0; font-size: 0.85em }

@media print {
  .call-sheets { display: block }
  .call-sheet { padding: 0; border: 0; box-shadow: none; font-size: 14pt }
  .call-sheet + .call-sheet { break-before: page }
  .call-sheet h2 { font-size: 28pt }
}
