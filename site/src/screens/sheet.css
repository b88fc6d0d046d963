.paper { display: block; background: white; color: black; font-size: 0.82rem }
h2 { padding-bottom: 0.5rem; border-bottom: 3px solid black; font-size: 1.5rem }
.facts { display: grid; grid-template-columns: repeat(4, 1fr); gap: 0.75rem 1rem; margin: 1rem 0 }
.facts div { display: block }
dt { color: #555; font-size: 0.75rem }
dd { margin: 0; font-weight: 600; overflow-wrap: anywhere }

table { width: 100%; font-size: inherit }
tr { break-inside: avoid }
th, td { height: auto; padding: 0.3rem 0.5rem; border-bottom: 1px solid #ccc; color: black; vertical-align: top; white-space: normal }
thead th { border-color: black; font-weight: 600; vertical-align: bottom }
td small { display: block; color: #555; font-size: 0.75rem }
.date { white-space: nowrap }
.initials { border-left: 1px solid #ccc }
.totals > * { border-block: 2px solid black; font-weight: 700 }

.closing { break-inside: avoid }
.method { margin-block: 0.75rem 1.25rem; color: #555 }
.signature { display: grid; grid-template-columns: 3fr 1fr; gap: 2rem; margin-top: 2.75rem }
.signature span { padding-top: 0.2rem; border-top: 1px solid black }

@media screen {
  main.flow { max-width: 58rem }
  .desk { overflow-x: auto; border-radius: 4px; box-shadow: 0 2px 16px #0002 }
  .paper { min-width: 44rem; padding: clamp(1rem, 4vw, 3rem) }
}

@media print {
  .tools { display: none }
  .desk { margin: 0 }
}
