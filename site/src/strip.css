.runs { display: flex; flex-wrap: wrap; gap: 0 2px; margin: 0 -4px; outline: none }
.run { position: relative; display: flex; gap: 1px; width: auto; padding: 5px 4px; border-radius: 6px; opacity: 1 }
.run:enabled:hover { background: #ffffff24 }
.run i { width: 14px; height: 14px; border-radius: 2px; background: #66708a }
.run.settled i { background: var(--maple) }
.run[aria-current="step"] { color: var(--fitting); box-shadow: inset 0 0 0 1px }
.run[aria-current="step"].blocked { color: var(--blocked) }
.run[aria-current="step"].chalked { color: var(--chalk) }
.run[aria-current="step"] i { background: currentcolor }

/* A mark lies on the run's first cube, so the strip keeps still as marks come and go. */
.run.cross::after, .run.dot::after { content: ""; position: absolute; top: 5px; left: 4px; width: 14px; height: 14px }
.run.dot::after { background: #2b1a0a; clip-path: circle(3px) }
.run.cross i { background: var(--walnut) }
.run.cross::after {
  background: var(--chalk);
  clip-path: polygon(22% 8%, 50% 36%, 78% 8%, 92% 22%, 64% 50%, 92% 78%, 78% 92%, 50% 64%, 22% 92%, 8% 78%, 36% 50%, 8% 22%);
}
