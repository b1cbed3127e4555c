.runs { display: flex; flex-wrap: wrap; gap: 0 2px; margin: 0 -4px; outline: none }
.run { display: flex; gap: 1px; width: auto; padding: 5px 4px; border-radius: 6px; opacity: 1 }
.run:enabled:hover { background: #ffffff24 }
.run i { width: 14px; height: 14px; border-radius: 2px; background: #66708a }
.run.settled i { background: var(--maple) }
.run[aria-current="step"] { color: var(--fitting); box-shadow: inset 0 0 0 1px }
.run[aria-current="step"].blocked { color: var(--blocked) }
.run[aria-current="step"] i { background: currentcolor }
