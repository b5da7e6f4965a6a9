/* Tags are printed in black, as most label printers would print them anyway. */
.sheet {
  --place: #000;
  --date: #000;
  --serial: #000;
  --check: #000;
  display: grid;
  place-content: center;
  overflow: hidden;
  background: #fff;
}

.label { min-width: 0 }

@media screen {
  .sheets { display: grid; grid-template-columns: minmax(0, 1fr); justify-items: center; gap: 1rem; padding: 3%; border-radius: 0.6rem; background: var(--accent) }
  .sheet { max-width: 100%; box-shadow: 0 2px 10px #0003 }
  .label, .used { border-radius: 4px; outline: 1px dashed #ccc; outline-offset: -1px }
}

@media print {
  .sheet + .sheet { break-before: page }
  .a4 { page: a4 }
  .letter { page: letter }
}
