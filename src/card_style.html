<style>
  @page { size: A4 landscape; margin: 12mm; }
  body { font: 10pt/1.35 sans-serif; }
  section + section { break-before: page; margin-top: 3em; }
  h1 { margin: 0; }
  h2 { font-size: 12pt; margin: 1em 0 0.4em; }
  table { border-collapse: collapse; width: 100%; }
  tr { break-inside: avoid; }
  th, td { border: 1px solid #555; padding: 0.25em 0.5em; text-align: left; vertical-align: top; }
  thead th { background: #e8e8e8; }
</style>
