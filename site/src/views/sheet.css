@media screen {
  .printout { display: none }
}

.printout { font-size: 10pt; print-color-adjust: exact }
.printout > :global(* + *) { margin-top: 0.6rem }

header { display: flex; justify-content: space-between; align-items: baseline; gap: 1rem }
h1, h2, h3, p, li { margin: 0 }
h1 { flex: none }

.bundle { break-inside: avoid }
h3 { display: flex; justify-content: space-between; padding-top: 0.3rem; border-bottom: 1.5px solid; font-size: 10.5pt }
h3 span + span { font-weight: 400 }
ul { columns: 4; margin: 0.3rem 0 0; padding: 0; list-style: none; font-variant-numeric: tabular-nums }
/* A mark that ends in "pinned" or "extra" is too long for a quarter of the page. */
.printout:has(.has-notes) ul { columns: 3 }
li { padding-block: 2px; white-space: nowrap }

/* This is a box to tick once the tie has been marked. */
li::before { content: ""; display: inline-block; width: 0.85em; height: 0.85em; margin-right: 0.45em; border: 1px solid; vertical-align: -0.05em }
