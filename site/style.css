@import "stet/look";

@palette { color: #f3b95f; gray: cool }

:root {
  --radius: 10px;
  --font-heading: "Iowan Old Style", "Palatino Linotype", Palatino, Georgia, serif;
}

.game { position: relative; height: 100dvh; min-height: 600px }
canvas { position: absolute; inset: 0; width: 100%; height: 100% }
.stage { position: absolute; inset: 0 }
