# Snake in the Chimney

This is a puzzle that you play in a browser. A wooden snake wants to spend the winter in a crooked cleft in the rock. Its body is a string of cubes, in straight *runs* that are joined by *elbows*. You twist the elbows, from the tail up, until the snake fills the cleft and its head pokes out of the snow. There are twelve levels, and the page carves *wild* clefts on request.

To start it, run `stet run --watch` in this folder, and open the address that it prints. You need Stet, and Node 22.15 or later.

## A first game

The page opens on The Nook, with the tail's run wedged in place. The next run is the *offered* one. ← and → twist it, and ↑ *settles* it in the cleft. This game goes wrong twice, and still earns a star.

| Press | Cells filled | The page says |
|-|-|-|
| ↑ | 3 of 10 | This run hits the rock. Twist the elbow, or pick a golden ring. |
| ← ↑ → → ↑ | 5 of 10 | This run fits. Settle it, or twist to try another way. |
| → ↑ ↑ | 7 of 10 | The body has sealed off 2 empty cells. Go back to the fork. |
| F | 6 of 10 | Back 1 cube, to a twist that's still open. |
| ↑ | 7 of 10 | The body has sealed off 2 empty cells. Go back to the fork. |
| F | 8 of 10 | Back 2 cubes and on 3, to a twist that's still open. |
| ↑ | 10 of 10 | Snug until spring! There's a cube in every cell. |

Each time that you pressed F, the game went back past the runs that had failed, which it marks with *chalk*. Next cleft now takes you to the second level, and Clefts lists them all.

## The rules

**A rule that ends with a name in brackets is proved, for every board,** at that name in site/src/rules. The others are [only tested](#whats-only-tested).

A *move* is a twist, a settle, a step back, a hint, a rewind or Back to fork, so Start over isn't one. A *solution* is any way to win with the same snake in the same cavity, with its tail where it's wedged. A way is *open* when its run fits and isn't chalked. A *warning* tells of a sealed pocket or a dead end.

### What must always hold

- No move changes the order of the straight sections and elbows, the cavity, or where the tail is. (`Game.play`)
- A board is won just when the whole snake is in, with exactly one cube in every cell and its head above all the others. (`a_win_fills_the_cavity`)
- A cell is called sealed just when it's empty and no path of empty cells, going from face to face, joins it to the last settled cube. (`sealed_cells`)
- No run that's on a solution is ever chalked, whatever the browser has saved. (`chalk_spares_every_solution`)
- Whenever there's a fork to go back to, Back to fork ends with no warning, no settled run chalked, and an open run on offer. (`Game.play`)
- Back to fork never chooses for the player. It settles a run only where no other way is open, so any solution that went on from the fork can still be finished. (`Game.play`)
- Back to fork never costs the star, however far it goes.
- A failed save never stops a later one that has room, and saving again never takes away a star.
- The mouse twists or settles only a ring that the player moved onto or picked.

### Moves and warnings

- **Twist** (← →) swings everything beyond the current elbow by a true quarter turn, and nothing before it. The two keys turn opposite ways. An elbow can be pointed at any right angle, and in no other way. (`Game.play`)
- **Settle** (↑) lays the offered run just when it *fits*, with each of its cubes in an empty cell. The game finds every way that fits, and no other. (`Game.play`, `Board.openings`)
- The settled cubes follow the snake's shape. None is in the rock, no two share a cell, and the last is an elbow or the head. (`Board`)
- The loose cubes swing through the rock and through the body. The cell above the snow counts as part of the cavity, so it can be sealed off too.
- **Step back** (↓) goes back one elbow, and a click in the strip of runs goes back to that run's elbow.
- Going back to an elbow loosens just the cubes beyond it, and twists nothing. (`Game.play`)
- The pocket warning counts the sealed cells. A dead end is called just when the board isn't won, nothing is sealed, and no run fits. Neither comes while a solution goes on from the settled cubes. (`Outlook.of`)
- Both warnings end with "Go back to the fork." The player may go on regardless, but gets no hint while one shows.
- A game has at least one solution, and knows them all. (`Game`)
- **Hint** (H) twists the offered run along a solution, just when one goes on from the settled cubes and the game isn't won. It settles nothing. (`Game.hint`, `Game.play`)
- **Rewind** (R) leaves the settled cubes on a solution, and keeps as many as any solution allows. If it loosens any, it twists the offered run along a solution, and otherwise it twists nothing. (`Game.play`)

### Chalk and Back to fork

Chalk is on one direction at one elbow, with exactly the same runs settled before it.

- A run is chalked once it's settled and brings a warning, even one that was already showing. So is any run but the tail's, once runs fit right after it and all are chalked, which can reach back several elbows. No other run is. (`Game`)
- No move removes chalk. Only Settle adds any, when a warning follows, and then only to settled runs. A chalked run can still be settled. (`Game.play`)
- Whenever there's a warning, a settled run is chalked, so there's a fork to go back to. (`a_warning_has_a_fork`)
- **Back to fork** (F) loosens the earliest chalked run that's settled, and all beyond it, and does nothing if there's none. It then settles each only way on. It stops where two or more ways are open, or one run short of a warning or the win. (`Game.play`)
- At a choice, it twists right until the run is open. Its message counts the cubes that it loosened and settled. Those runs are like any others, and no other move goes on by itself.

### Stars

- A level is marked as filled just when a win is recorded for it, and gets a star just when that win is recorded as unaided. Recording a game never takes away either. (`Progress.record`)
- A hint or a rewind costs the star even if nothing moves, since that tells you something. Nothing else costs it.
- **Start over** clears the cleft's runs, chalk and help, so a solution that's repeated from memory earns the star.

### The mouse and touch

- A click or a tap on a ring twists the run to it and settles it.
- Moving the mouse onto a ring from outside only twists. A ring that appears under the mouse, even as the page opens, waits until the mouse has left it and come back, but still takes a click.
- Dragging the rock, or pressing W, A, S or D, looks round.
- When a click or a tap closes a dialog, a second one within half a second and 24 pixels does nothing, whether a ring or a button lies there. Keys work at once.
- A tip never takes a click from the button under it.

### What the page shows

- Each way that fits has a ring, which is golden, or white with a cross if it's chalked. Pink crosses mark the sealed cells.
- In the picture, each cube of the offered run is green where it has room and red where it doesn't. The strip colors the whole run, and the panel of floors shows it only when it fits. In all three, a chalked run is white in place of green.
- In the strip, a settled run has a cross if it's chalked, and otherwise a dot if its elbow has another open way. Its label tells a screen reader the same. Back to fork is on, and highlighted, just when there's a cross.
- The message says when the offered run is chalked, or when every way on is. A warning outranks both, and so does the answer to a hint or a rewind.
- The last settled cube has bright blue edges. Until the win, a cube is see-through if it hides that cube, the offered run or a ring's cell, which counts as a settled cube would. The head, the last settled cube and the offered run are so only where they overlap what they'd hide.
- Beyond the offered run, the snake is drawn in miniature, and its head may swing out of sight.
- In any window of at least 640 by 360 or 360 by 640, with a mouse or a touch screen, the whole cavity at its opening angle, the message and the seven move buttons are in sight together, and no panel or text covers the cavity. The sky gives way first, and the strip and the floors may need scrolling. An upright window has its panels under the cleft.
- A line about rings is under the moves, except in an upright window. It goes once a run is settled, until the page is next opened on a game that has none.

### Saving, and other tabs

- The browser keeps each game's settled runs, chalk and help, and two tabs in one cleft share them. A twist isn't kept or shared, even one that a hint or a rewind made. A won game keeps its chalk and dots.
- The game that was recorded last is the one to resume. It replaces that cleft's earlier game and no other, except that one wild cleft replaces another. (`Progress.record`)
- So if two tabs are in different wild clefts, a move in either replaces the other's saved game without asking. "Back to your wild cleft" opens whichever was saved last.
- A game that was saved before there was chalk opens as if its settled runs had just been played.
- If a frozen tab has missed another's save, its next move replaces that game and its help, but the chalk of both is kept. So a tab that missed a Start over brings its game back.
- When a save fails, a notice says so, and the tab keeps its games, chalk, stars and choice of sound while it's open. Its next save that has room merges them with what other tabs have saved. There, a cleft that it has only opened doesn't count as played, but one that it carved does.
- The merge gives each level the better of its two medals. A cleft that the tab has played gets the tab's game, with the chalk of both if both played it. Any other keeps its stored game, except that one wild cleft replaces another. (`Backlog.merged`)

### Before a game is dropped

- A game is *under way* just when it has chalk or a settled run beyond the tail's, and isn't won. (`Game.is_under_way`)
- The list of games that Start over or a carving would lose misses none that has chalk or such a run. For the cleft on the screen, it goes by the game that's shown. (`Progress.lost_by`)
- Start over and a carving, even by Next cleft, ask before they drop a game that's under way, including another tab's, and otherwise ask nothing. The question names the cleft, its filled cells, and whether chalk would go too. Keeping it is the default, and Escape keeps it too.
- A yes covers just the games that the question named. If another tab changes one meanwhile, the page asks again.

## What's only tested

`stet prove` checks the proofs, and `stet test` runs the tests, which need Chromium. The proofs cover calls that return, and don't show that a call ends or never panics. They also stop at the edge of the rules, so the code on either side of a proved rule is only tested:

- **Making a puzzle.** Each level has one solution, a wild cleft can be won, and a seed keeps its cleft. A cleft is also checked for a solution each time it's opened, and one that had none would panic.
- **What the page records,** which is whether a game was won and whether it was helped. The stars rest on both.
- **Saving and resuming,** including telling which clefts a tab has played, and writing the merge. Two tabs take drawn turns, with and without room, and are compared with a model.
- **Asking about the listed games,** what's listed after a failed save, and that the list has nothing extra.
- **The buttons, keys and gestures, and all that's shown.** Which runs and cubes are open, chalked or blocked, and which cell a ring marks, is proved at `Choices.of`, but drawing them isn't. Nor is whether the rock or the body is named when a run would hit both, or how the loose cubes lie after Back to fork. Tests read back messages, counts, labels and some pixels, and play the first game above.
- **What's in sight.** Every level and 15 wild clefts are measured in 119 windows, and see-through cubes are compared with rays cast through them.

In case a claim is itself wrong, rules/model.tests compares the solver, hints, rewinds, chalk, dots and Back to fork with a separate model.

The scenery and the panels' colors were only looked at, and nobody has listened to the sounds. Stet's pages are experimental, and this one has been tried only in Chromium, with emulated touch and no screen reader.

## Known limits

- After the browser's graphics process restarts, the rock, walls and sky are gone until a resize or a reload.
- With forced colors, the strip has no crosses or dots, and Back to fork isn't highlighted.
- A game that was saved at a warning before there was chalk makes a carving say that it would be lost, until a move is made. It isn't lost.
- Once dismissed, the notice of a failed save doesn't come back while saves keep failing.
- Until it's dismissed, that notice can lie over the buttons at the foot of the window.

## The code

The page is written in Stet, and drawn on a 2D canvas. `stet release` writes the site to site/dist.

| In site/src | What it has |
|-|-|
| rules/ | The snake, the board, pockets, the solver, chalk, the levels and saved progress, with no vars or views. wins.stet has what the proofs mean by a solution, and proofs/ has the lemmas about chalk |
| rules/outlook.stet, rules/choices.stet | How a board stands, and how the next run would fare, for the views to show |
| picture/ | The camera, the swing, which cubes are in the way, and all the drawing |
| play.stet | The game that's on the screen |
| saves.stet | The browser's storage, and making good a failed save. rules/backlog.stet has the merge |
| asking.stet | Start over, carving and Next cleft, and the question before a game is dropped |
| message.stet | The words of the message above the moves |
| stage.stet, viewpoint.stet | The canvases, and the angle and the room that they're drawn for. site/style.css lays out that room |
| picking.stet | When the mouse or a finger twists or settles a run |
| double_click.stet | Dropping the rest of a double click that closed a dialog |
| The rest | The page in app.stet, its panels (controls, strip, floors), its dialogs (chooser, help) and the sound |

Tests are filed by subject, beside the code. Saving's are in saving.tests, tabs.tests and full_storage.tests. The page tests share the steps in player.tests and pointing.tests.

The page uses Stet's look, icons, dialog, shortcuts, tooltips and extra/gestures. It leaves out extra/zoomable, which pans a flat picture where this view turns in 3D; extra/undo, since the settled runs are already the history; and toasts, since a warning has to stay for just as long as it's true.
