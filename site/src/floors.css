ol { display: grid; gap: 2px; margin: 0; padding: 0; list-style: none }
li { display: grid; grid-template-columns: 134px 54px; gap: 10px; align-items: center; justify-content: center; margin: 0 }
svg { display: block; width: 100%; overflow: visible }

polygon { stroke: #12151f; stroke-width: 0.06; stroke-linejoin: round }
.vacant { fill: #505c75 }
.filled { fill: var(--maple) }
.trying { fill: var(--fitting) }
.chalked { fill: var(--chalk) }
.sealed { fill: var(--sealed) }
polyline { stroke: var(--walnut); stroke-width: 0.14; stroke-linecap: round }
circle { fill: #4a2710 }

.count { margin: 0; color: var(--muted-foreground); font-size: 0.8rem; line-height: 1.05 }
.count strong { display: block; color: var(--sealed) }
