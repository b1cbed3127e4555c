# Snake in the Chimney

A wooden snake wants to spend the winter in a crooked cleft. Twist its elbows, from the tail up, until there's a cube in every cell and its head pokes out of the snow.

It's a web page, written in Stet and drawn on a 2D canvas. Stet's pages are experimental, and this one has been tried only in Chromium.

    stet run --watch    # serves it, and prints its address
    stet test           # needs Node 22.15 or later, and Chromium
    stet prove
    stet release        # writes the site to site/dist

## How to play

- **Twist** (← →) swings everything beyond the current elbow. The next run is green where it fits, and red where it doesn't. In the strip of runs it's green just when all of it fits, and otherwise red. The floors show it only when it fits. A chalked run is white in place of green.
- **Settle** (↑) lays that run in the cleft, and **Step back** (↓) loosens it. A click or a tap on a golden ring twists and settles at once.
- **Moving the mouse onto a ring** from outside twists the run to it. A ring that appears under the mouse, even as the page opens, waits until the mouse has left it and come back. A click on it still twists and settles.
- **Drag** the rock (or press W, A, S and D) to look round. A panel shows the same cleft floor by floor.
- Pink crosses mark a pocket that the body has sealed off. **Rewind** (R) goes back to the last twist on a solution, and points the next run along it. **Hint** (H) just points the run. Neither settles it.
- **Chalk** marks the runs that have failed, and **Back to fork** (F) goes back to a twist that's still open, and then on for as long as there's only one way. Both are free. The pocket and dead-end warnings both end with "Go back to the fork."
- The last settled cube has bright blue edges. Until the win, any cube is see-through where it hides that cube, the offered run or a ring's cell.

There are twelve levels, and wild clefts that are carved on request. A win without a hint or a rewind earns a star. **Start over** clears the help, so someone who repeats a solution from memory earns the star.

A game is *under way* while it has chalk or a settled run beyond the tail's, until it's won. The page asks before Start over or a new carving drops such a game. It says which cleft it is, how many of its cells are filled, and whether chalk would go too. Keeping it is the default, and Escape keeps it too. Otherwise nothing is asked.

When a click or a tap closes a dialog, a second one within half a second and 24 pixels of it does nothing, whether a ring or a button lies there. Keys work at once. A tip never takes a click, so one on any part of a button reaches it.

In any window of at least 640 by 360, or at least 360 by 640, with a mouse or a touch screen, the whole cavity at its opening angle, the message and the seven move buttons are in sight together, and no panel or text covers the cavity. The sky gives way first. The strip of runs and the floors may need scrolling, and the notice of a failed save can lie over the foot of the window until it's dismissed. An upright phone or tablet has its panels under the cleft.

### Chalk

A *run* here is one direction at one elbow, with exactly the same runs settled before it. It's *chalked* in just two cases:

- The player has settled it, and that brought a pocket or dead-end warning.
- Runs fit right after it, but all are chalked. This can reach back several elbows at once.

Hint, Rewind and Step back neither add chalk nor remove it. A chalked run can still be settled. Its ring is white with a cross, and when it's offered it's white in the picture, the strip and the floors. The message says when the offered run is chalked, or when every way on is. A warning outranks both, and so does the answer to a hint or a rewind.

In the strip, a settled run has a cross if it's chalked, and otherwise a dot if its elbow has another run that fits and isn't chalked. Each run's label tells a screen reader the same.

Each cleft's chalk is saved with its game, and two tabs in one cleft share it. A game that was saved before there was chalk opens as if its settled runs had just been played. Start over wipes the cleft's chalk, and a carving drops that of the wild cleft it replaces.

### Back to fork

A way is *open* when its run fits and isn't chalked.

Back to fork is on, and is the highlighted button, just when a settled run is chalked. It loosens the earliest such run and all beyond it. Then, while the elbow has exactly one open way, it twists to that way and settles the run. At an elbow with two or more, it twists right until the run is an open one, and leaves that for the player to settle.

**It stops one run short of a warning or the win.** If the only open way would bring either, it twists to that way and leaves it for the player to settle. So Back to fork never adds chalk, and can still end at a single golden ring.

It's all one move, whose message counts the cubes that it loosened and any that it settled, as in "Back 3 cubes and on 7, to a twist that's still open." The runs that it settles are like any others: they're saved and shared, and Step back loosens them one at a time. No other move goes on by itself.

### When a save fails

A notice says so, and the tab keeps its games, chalk, stars and choice of sound for as long as it's open. Its next save that has room takes them all in, and keeps what other tabs have saved meanwhile.

Where both played one cleft, or both a wild one, the game of the tab that's saving again replaces the other's, as that of any tab that missed a save does. In one cleft, the chalk of both is kept. A cleft that the tab only opened doesn't count as played, but one that it carved does.

### What must always hold

- No run that's on a solution is ever chalked, whatever the browser has saved.
- Back to fork always ends with no warning, no settled run chalked, and an offered run that fits and isn't chalked.
- Back to fork never chooses for the player: it settles a run only where no other way is open.
- Back to fork never costs the star, however far it goes.
- A failed save never stops a later one that has room, and saving again never takes away a star.
- The mouse twists or settles only a ring that the player moved onto or picked.

## The rules, and what's proved

These are proved for every board, in site/src/rules. A *solution* is any way to win with the same snake in the same cavity, with its tail where it's wedged. The *offered* run is the next one, as it points now. A *move* is a twist, a settle, a step back, a hint, a rewind or Back to fork, so Start over isn't one.

| Rule | Where |
|-|-|
| No move changes the order of the straight sections and elbows, the cavity, or where the tail is. | `Game.play` |
| A twist swings everything beyond its elbow by a true quarter turn, and nothing before it. Twisting back is the opposite turn. An elbow can be pointed at any right angle, and in no other way. | `Game.play` |
| A run fits, and can be settled, just when each of its cubes would be in an empty cell of the cavity. The game finds every way that fits, and no other. | `Game.play`, `Board.openings`, `Board.can_settle` |
| Going back to an elbow loosens just the cubes beyond it, and twists nothing. | `Game.play` |
| The settled cubes follow the snake's shape. None is in the rock, no two share a cell, and the last is an elbow or the head. | `Board` |
| A board is won just when the whole snake is in, with exactly one cube in every cell and its head above all the others. | `a_win_fills_the_cavity` |
| A cell is called sealed just when it's empty and no path of empty cells, going from face to face, joins it to the last settled cube. | `sealed_cells` |
| The number in the pocket warning is the number of sealed cells. A dead end is called just when the board isn't won, nothing is sealed, and no run fits. Neither warning comes while a solution goes on from the settled cubes. | `Outlook.of` |
| A game has at least one solution, and knows them all. | `Game` |
| Until the win, there's a hint just when a solution goes on from the settled cubes, and it twists the next run along one. | `Game.hint`, `Game.play` |
| A rewind leaves the settled cubes on a solution, and keeps as many of them as any solution allows. | `Game.play` |
| After a rewind that loosens cubes, the settled cubes and the run that's offered are on one solution. A rewind that loosens nothing twists nothing. | `Game.play` |
| No run that's on a solution is ever chalked, whatever was saved as chalk. | `chalk_spares_every_solution` |
| A run is chalked only if it brings a warning, or if runs fit right after it and all are chalked. | `Game` |
| Each settled run that brings a warning is chalked. So is any run but the tail's, once runs fit right after it and all are chalked. | `Game` |
| No move removes chalk. Only Settle adds any, when a warning follows, and then only to runs that are settled. | `Game.play` |
| Whenever there's a warning, a settled run is chalked, so there's a fork to go back to. | `a_warning_has_a_fork` |
| Back to fork does nothing if no settled run is chalked. Otherwise it keeps every cube before the earliest chalked run, and ends with no warning, no settled run chalked, and an offered run that fits and isn't chalked. | `Game.play` |
| Back to fork settles a run only where no other way is open. Any solution that went on from the fork can still be finished afterward. It stops only where two or more ways are open, or where the offered run would bring a warning or the win. | `Game.play` |
| A level is marked as filled just when a win is recorded for it, and gets a star just when a win is recorded as unaided. Recording a game never takes away either. | `Progress.record` |
| The game that was recorded last is the one to resume. It replaces that cleft's earlier game and no other, except that one wild cleft replaces another. | `Progress.record` |
| When what a tab couldn't save is merged with what's stored, each level gets the better of its two medals. A cleft that the tab has played gets the tab's game, with the chalk of both if both played it. Any other keeps its stored game, except that one wild cleft replaces another. | `Backlog.merged` |
| A game counts as under way just when it has chalk or a run is settled beyond the tail's, and it isn't won. | `Game.is_under_way` |
| The list of games that Start over or a carving would lose misses none that has chalk or a run settled beyond the tail's. For the cleft on the screen, it goes by the game that's shown, and not the one that's saved. | `Progress.lost_by` |

The proofs cover calls that return, and don't show that a call ends or never panics. They stop at the edge of the rules, so these are only tested:

- **Making a puzzle:** its cavity and its first board. Each level has one solution, a wild cleft can be won, and a seed keeps its cleft. That a cleft has a solution is also checked each time it's opened, and one that had none would panic.
- **What the page records:** whether the game was won, and whether a hint or a rewind helped it. The stars rest on both, and so does the rule that Back to fork never costs one.
- **Saving and resuming:** turning a board and its chalk into moves, keeping those in the browser, sharing them between tabs, merging two tabs' chalk, finding the wild cleft that's kept, and playing them again.
- **Saving again after a failure:** telling which clefts a tab has played, reading what's stored, and that the next save with room writes the merge. Two tabs take drawn turns, with and without room, and are compared with a model.
- **Asking before a game is dropped:** that the page asks about each listed game that's under way, and waits for a yes, and what's on the list after a failed save. That the list has nothing extra isn't proved either.
- **Which twist Back to fork stops at,** when several are open, how the loose cubes lie once it has settled a run, the counts in its message, and which runs get a dot.
- **Whether the rock or the body is named,** when a run would hit both.
- **The buttons, keys and gestures, and what the page shows,** including the words for a hint or a warning, and where the rings are drawn. Page tests read back its messages and counts, and some of the canvas's pixels.
- **Stray clicks:** each dialog is closed by mouse and by touch and then clicked again, a ring is brought under a resting mouse in ten ways, and each tip is tried over the buttons.
- **The colors and marks in the strip and the floors:** tests read their classes and labels, and the colors themselves were looked at. No screen reader was tried.
- **Which cubes are see-through:** that's compared with rays cast through the cubes, on generated boards at any angle. Page tests read pixels in Troll's Cellar from four sides, in four windows.
- **What's in sight:** every level and 15 wild clefts are measured in 119 windows, with a mouse and with an emulated touch screen.

In case a claim is itself wrong, rules/model.tests compares the solver with a separate model, on every level and on generated wild clefts. In three puzzles that have several solutions, it tries a hint and a rewind on every unfinished board that can be reached. It also has its own chalk, which it compares with the game's through long random games, along with the dots and Back to fork.

The scenery and the snake's face were only looked at. The sounds run in the tests, but nobody has listened to them.

## Where the brief was silent

- The tail's run starts wedged in place.
- The loose part of the snake swings through rock and through itself, so only a settled run has to fit. Beyond the next run it's drawn in miniature, to keep the cavity in view. The loose head may swing out of sight.
- The cell above the snow, where the head ends up, counts as a cell of the cavity. So it can be sealed off too.
- The line about rings is under the move buttons, except in an upright window. It goes once a run is settled, and stays away until the page is next opened on a game that has none.
- A pocket brings a warning, and the player may go on regardless. There's no hint while a warning shows.
- A run that's settled while a warning shows brings the warning again, so it's chalked too.
- A won game keeps its chalk and its dots, and Start over wipes them without asking.
- A cube that's in the way turns see-through as a whole. The head, the last settled cube and the offered run do so only where they overlap what they'd hide. A ring's cell is kept clear as far as a settled cube would fill it.
- A hint or a rewind costs the star even if nothing moves, since that tells you something. Start over gives a fresh chance, and never takes a star away.
- The browser keeps the settled runs of each level. It keeps the wild cleft that was played last too, until another is carved, and the list of clefts leads back to it. Two tabs that have one cleft open share its settled runs, its chalk and any help. A twist isn't kept or shared, even one that a hint or a rewind made.
- **There's one saved place for all wild clefts.** If two tabs are in different ones, a move in either replaces the other's saved game without asking, and "Back to your wild cleft" opens whichever was saved last. Start over, a carving and Next cleft do ask about the other tab's game.
- If a frozen tab has missed another's moves, its next move replaces them and forgets any help that they had, but the chalk of both is kept. So a tab that missed a Start over brings its game back, with its chalk.
- A yes covers just the games that the question named. If another tab changes one while it shows, the page asks again.

## Known limits

- After the browser's graphics process restarts, the rock, walls and sky are gone until a resize or a reload.
- With forced colors, the strip has no crosses or dots, and Back to fork isn't highlighted.
- A game that was saved at a warning before there was chalk makes a carving say that it would be lost, until a move is made. It isn't lost.
- Once dismissed, the notice of a failed save doesn't come back while saves keep failing.

## The code

| In site/src | What it has |
|-|-|
| rules/ | The snake, the board, pockets, the solver, chalk, the levels and saved progress, with no vars or views. wins.stet has what the proofs mean by a solution, and proofs/ has the lemmas about chalk |
| picture/ | The camera, the swing, which cubes are in the way, and all the drawing |
| play.stet | The game that's on the screen |
| stage.stet | The canvases and the pointer. It fits the cavity to a box that style.css lays out |
| pointer.stet | What the mouse or a finger has just done, anywhere in the page |
| The rest | The panels, the dialogs and the sound |

It uses Stet's look, icons, dialog, shortcuts, tooltips and extra/gestures. It leaves out extra/zoomable, which pans a flat picture where this view turns in 3D; extra/undo, since the settled runs are already the history; and toasts, since a warning has to stay for just as long as it's true.
