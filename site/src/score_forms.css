.mark { display: grid; grid-template-columns: 7rem minmax(0, 1fr) 4.5rem 2rem; gap: 0.25rem 0.6rem; align-items: center }
.mark input { width: 100% }
.mark input[type=number] { font-size: 1.15rem; font-weight: 600 }
.mark :global(.field-error) { grid-column: 1 / -1; order: 1; text-align: end }
.total { display: flex; gap: 0.6rem; align-items: center; justify-content: end; max-width: none; min-height: 2.5rem; margin: 0 }
.total :global(.band) { font-size: 1.4rem }
footer small { margin-inline-end: auto; align-self: center }
.marks { grid-template-columns: repeat(3, minmax(0, 1fr)) }
blockquote { margin: 0; padding: 0; color: inherit; font: italic 1.1rem / 1.45 var(--font-heading); white-space: pre-line; overflow-wrap: anywhere }

@media (width < 30rem) {
  .mark { grid-template-columns: minmax(0, 1fr) 4.5rem 2rem }
  .mark b { grid-column: 1 / -1 }
}
