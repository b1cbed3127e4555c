@import "stet/look";

@palette { color: #f3b95f; gray: cool }

:root {
  --radius: 10px;
  --font-heading: "Iowan Old Style", "Palatino Linotype", Palatino, Georgia, serif;
  --maple: #e0bd8a;
  --walnut: #a86a40;
  --fitting: #8fca68;
  --blocked: #e15147;
  --sealed: #ff5fb8;
  --chalk: #f4f7fb;
  --gold: #ffe282;

  /* controls.css draws the message and the moves at these sizes, and an upright window leaves room for them. */
  --message-height: 4.6em;
  --move-height: 56px;
  --move-gap: 6px;
}

canvas { position: absolute; inset: 0; width: 100%; height: 100% }

/* The first row is the sky and the snow, and the stage lies behind every row. In a window under
   800px high, the sky gives way first, until it's a fifth of the height. */
.game {
  --sky: min(max(100dvh - 600px, 20dvh), 200px);
  --snow: 36px;
  --foot: 30px;
  position: relative;
  display: grid;
  grid-template: calc(var(--sky) + var(--snow)) 1fr / 1fr 330px minmax(0, 780px) 250px 1fr;
  min-height: 100dvh;
}

/* The cavity is drawn in this box. It ends with the window, even if a panel makes the page longer. */
#room {
  grid-area: 1 / 3 / -1 / 4;
  height: calc(100dvh - var(--sky) - var(--foot));
  margin: var(--sky) 15px var(--foot);
}
.stage { position: relative; grid-area: 1 / 1 / -1 / -1; cursor: grab; touch-action: pan-y; user-select: none }
.stage.on-ring { cursor: pointer }

.masthead {
  position: relative;
  display: flex;
  grid-area: 1 / 2 / 2 / 5;
  align-items: start;
  align-self: start;
  justify-content: space-between;
  padding: 20px;
  pointer-events: none;
}
.masthead nav { display: flex; gap: 6px; pointer-events: auto }
.masthead button { border: 1px solid #ffffff24; background: #0d101980 }
.masthead button:hover { background: #0d1019 }
.masthead h1 { margin: 0; color: #fff4dc; font-size: 2rem; font-weight: 600 }
.masthead p { margin: 2px 0 0; color: #dcdcf5 }

.panel {
  position: relative;
  display: grid;
  gap: 14px;
  align-self: start;
  margin-bottom: 16px;
  padding: 16px;
  border: 1px solid #ffffff14;
  border-radius: 16px;
  background: #0d1019d0;
}
.panel.left { grid-area: 2 / 2; margin-left: 20px }
.panel.right { grid-area: 2 / 4; margin-right: 20px }
.panel header { flex-wrap: nowrap }

h2 { margin: 0; font: 600 1.3rem var(--font-heading) }
dialog.confirm h2 { margin-bottom: 16px }

/* A tip may lie over another button, which has to get the click. */
.tip { pointer-events: none }

.nudge { margin: 0; color: var(--muted-foreground); font-size: 0.82rem; line-height: 1.3 }

.caption {
  display: flex;
  justify-content: space-between;
  margin: 0 0 6px;
  color: var(--muted-foreground);
  font-size: 0.82rem;
  font-weight: 500;
}

@media (width < 960px), (height < 600px) {
  .masthead { padding: 12px }
  .masthead h1 { font-size: 1.15rem }
  .masthead p { display: none }
  .panel { padding: 12px }
  .panel.left { margin-left: 12px }
  .panel.right { margin-right: 12px }
}

@media (width >= 640px) and (height < 600px) {
  .game { --snow: 22px; --foot: 12px }
  .panel { gap: 6px; padding-block: 8px }
}

/* With no room on the right, the floors go under the moves, and the masthead keeps off the mouth. */
@media (640px <= width < 960px) and (aspect-ratio > 3 / 4) {
  .game { grid-template: calc(var(--sky) + var(--snow)) auto 1fr / 0 330px minmax(0, 1fr) }
  .masthead { grid-area: 1 / 2; align-items: center; padding-right: 0 }
  .masthead h1 { font-size: 1rem }
  .panel.right { grid-area: 3 / 2; margin: 0 0 16px 12px }
}

/* An upright window has the panels under the cleft, which gets the height that the moves leave. Text
   is 14px with a mouse and 16px on a touch screen, so what grows with it is given in em. */
@media (width < 640px), (width < 960px) and (aspect-ratio <= 3 / 4) {
  .game {
    /* The row with Start over is 26px high with a mouse, and 36px on a touch screen. */
    --heading-height: calc(5em - 44px);

    /* .panel's border and padding (13px) and its gap (14px), the gap in .controls (10px), and 5px
       between the last buttons and the foot of the window. */
    --panel-spacing: 42px;
    --panel-in-sight: calc(
      var(--heading-height) + var(--message-height) + 2 * var(--move-height) + var(--move-gap) + var(--panel-spacing)
    );

    /* The cleft is the whole picture, with its sky. Rather than shrink it further, the page scrolls. */
    --least-cleft: 340px;
    --most-cleft: 800px;
    --cleft: clamp(var(--least-cleft), 100dvh - var(--panel-in-sight), var(--most-cleft));

    /* The sky gives way first, to keep this much rock under the snow. It never gets so low that the
       mouth would be behind the masthead. At most it's 200px, as in a wide window, or 216px under
       a touch screen's taller masthead. */
    --wanted-rock: 280px;
    --least-sky: 145px;
    --most-sky: calc(88px + 8em);
    --sky: clamp(var(--least-sky), var(--cleft) - var(--wanted-rock), var(--most-sky));
    grid-template: var(--cleft) auto 1fr / minmax(0, 1fr);
  }
  .stage, .masthead, #room { grid-area: 1 / 1 }
  .stage { mask-image: linear-gradient(to top, transparent, black 28px) }
  #room { height: auto }
  .nudge { display: none }
  .panel.left, .panel.right { grid-area: auto / 1; width: min(100% - 16px, 560px); margin: 0 auto 8px }
}

/* A phone's snake is small, so it needs less sky, and the tallest sky and cleft are 30px lower. The
   landscape keeps its size, and loses its top instead. So the canvases reach up into a padding
   that's above the window, and all else is laid out from the window's top as usual. */
@media (max-width: 480px) {
  .game {
    --most-cleft: 770px;
    --most-sky: calc(58px + 8em);
    --cropped-sky: 30px;
    margin-top: calc(-1 * var(--cropped-sky));
    padding-top: var(--cropped-sky);
  }
  .stage { margin-top: calc(-1 * var(--cropped-sky)) }
}
