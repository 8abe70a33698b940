@media print {
  html:root { --paper: #fff; --sheet: #fff }
  .app { --gutter: 0 }
  .app :is(.tools, .screens, .toolbar, .toasts, .notice button, .tally header button, .findings button) { display: none }
  .masthead { --tint: #000; background: none }
  .masthead :is(h1, hgroup p) { color: #000 }
  .leaf { padding: 0; box-shadow: none }
  .tally { grid-template-columns: minmax(0, 1fr) }
  .statement input { width: 4rem; height: auto; min-height: 0; border-color: transparent; background: none }
  .finding { break-inside: avoid }
}
