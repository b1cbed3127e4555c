/* style.css has the sizes, since it lays out an upright window by them. Its --panel-spacing counts this gap. */
.controls { display: grid; gap: 10px; outline: none }

/* Every message has room, so the buttons never move under the pointer. */
.message {
  display: flex;
  align-items: center;
  min-height: var(--message-height);
  margin: 0;
  padding: 4px 12px;
  border-radius: var(--radius);
  background: #ffffff0d;
  line-height: 1.3;
}
.message.stuck { background: #5c1f45; color: #ffdcf0 }
.message.won { background: #4d3a14; color: #ffe9b8 }

.moves { display: grid; gap: var(--move-gap) }
.moves div { display: flex; gap: var(--move-gap) }
.moves button { flex: 1; flex-direction: column; gap: 3px; height: var(--move-height); padding: 0; font-size: 0.82rem; touch-action: manipulation }

/* A short window has no room for a third row, so these four share one by the length of their labels. */
.by-label button { flex: auto; min-width: 44px }
.moves :global(svg) { width: 20px; height: 20px }

/* It's as high as the two rows of moves that it replaces. */
.victory { display: grid; align-content: end; gap: 12px; height: calc(2 * var(--move-height) + var(--move-gap)); text-align: center }
.victory button { height: 52px; font-size: 1.05rem }
.victory p { margin: 0 }
.star { color: var(--gold); font: 600 1.25rem/2 var(--font-heading) }

@media (width >= 640px) and (height < 400px) {
  .controls { --move-height: 50px }
}
