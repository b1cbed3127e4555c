# Reviews

## 2027-01-08, at 7c16b36

One small bug, and three things for the owner to decide. The proved rules held in the built page.

### The bug

**A carving says that a level's game would be lost, and it wouldn't be.** It takes a game that was saved at a warning before there was chalk, with no move made since.

- **Input:** put this in local storage under `progress`, load the page, and click Clefts and then Snug.

      {"attempts":[{"cleft":{"level":"dip"},"moves":["west","north","east"],"was_helped":false}],"medals":[]}

- **Right answer:** the cleft is carved with no question. README.md says that such a game "opens as if its settled runs had just been played", and that nothing is asked unless a game would be dropped. A carving drops no level's game, and when the same runs are played today (→ ↑ ← ↑ ↑ in Dipper's Drop), nothing is asked.
- **What it did:** it asked "Carve a new wild cleft? Dipper's Drop has 5 of 14 cells filled. That game would be lost. Its chalk would go too." After "Yes, carve", Dipper's Drop still had its 5 cells and both crosses. So nothing is lost, but the player is warned off a safe move.

### For the owner to decide

README.md names each of these gaps.

1. **Should a move in one wild cleft wipe another's game without asking?** Carve a Snug cleft, and open a second tab. In the first, carve a Roomy one and fill half of it. Press ↑ once in the second, and reload the first. It opens the Snug cleft, and the Roomy game, at 13 of 26 cells, is gone for good, along with its cleft. A forgotten tab is enough.
2. **Should Back to fork settle an only way that brings a warning or the win?** TICKET.md says to settle every only way, but the chalk ticket's must-hold rule says that it ends with no warning and an open run on offer. Both can't hold, and the page keeps the older. In The Nook, ↑ ← ↑ → → ↑ → ↑ ↑ F ends at 6 of 10 with one golden ring, and ↑ then seals 2 cells. It stopped short like this in 73 of my 162 uses, so much of the ticket's complaint remains.
3. **Should a tab that has missed another's save replace it?** It wipes the help too, which README.md doesn't spell out. With The Nook saved at five runs and helped, ↑ in a tab that hadn't heard left one run and no help, and that game went on to earn the star. I had to plant the missed save: a tab that Chromium had frozen, and one from its back-forward cache, both caught up.

### What I tried

All but the last were in the built site, in Chromium, with its own key, mouse and touch events.

- The ticket's six cases.
- 6,000 random keys over the twelve levels, in two tabs and with reloads. After each, a separate model checked the saved runs, chalk and help, the warning, the strip's marks, Back to fork's counts and any star.
- Double clicks on Next cleft, the levels' cards and Start over. Keys with Ctrl or Alt, under How to play, and after the focused button goes off.
- A double click or tap on each ring of ten boards of The Great Chimney, in three windows, some of them scrolled.
- A save that's cut short, one with impossible moves and chalk, the largest seed, and full storage.
- The Great Chimney with all 13,816 failing runs chalked. It loads in about a second, and takes a hint and a settle in half that.
- The message and the move buttons in 15 windows from 640 by 360 up, with scroll bars showing.
- In a test of the rules, 1,500 seeds of each size of wild cleft, each won by following the hints.

I didn't try another browser or a screen reader, or listen to the sound.

## 2027-01-08, a second look, at e8c248c

Four small bugs, and three more things for the owner to decide. None of the bugs loses saved work. The code hasn't changed since the review above, so its bug and its questions still stand.

### The bugs

Each starts with nothing saved, in the built site in Chromium.

**1. A double click on a dialog's button also settles a run, if a ring lies under that button.**

- **Input:** in a window of 1280 by 800, press ↑ ← ↑ in The Nook, for 4 of 10. Click Start over, and double-click the middle of "Keep it".
- **Right answer:** 4 of 10, as after a single click. The ticket that added the question (dbce945) says that "keeping changes nothing", and the player never picked a ring.
- **What it did:** 5 of 10, also after a reload. It did so with 60, 150 and 300 ms between the clicks. Step back undoes it, but nothing tells the player that a run was settled.
- **Also seen:** a double click on the middle of "Yes, start over" leaves The Letterbox at 3 of 24, and not 2. One on Troll's Cellar's card in the list, at (927, 571), opens it at 5 of 36, and not 2. Double taps on "Yes, start over" do it too, at 390 by 800 and 844 by 390. The review above tried such clicks and saw nothing, but it only happens over a ring.

**2. On an upright touch tablet, four of the move buttons are cut off.**

- **Input:** open the page at 768 by 1024, with Chromium emulating a touch screen.
- **Right answer:** all seven buttons are in the window. README.md promises that "in any window of at least 640 by 360", and it's so at this size with a mouse.
- **What it did:** Step back, Back to fork, Rewind and Hint end 15 pixels below the window, whose edge cuts through their labels. They can still be tapped. It's the same at 640 by 854, 712 by 1000 and 744 by 1024, and they fit from a height of 1065. With a mouse, and the browser's font size set to 20, they end 18 pixels below at 768 by 1024.

**3. Settle's tip takes a click that's meant for Back to fork.**

- **Input:** at 1280 by 800, press ↑ ← ↑ → → ↑ → ↑ ↑ in The Nook, which seals 2 cells at 7 of 10. Rest the mouse on Settle for a second. Move straight down to where Back to fork's icon is, 18 pixels under that button's top, and click.
- **Right answer:** 6 of 10, and "Back 1 cube, to a twist that's still open." That's what it gives if the mouse rests for only 300 ms. A tip about one button shouldn't stop another from working.
- **What it did:** nothing. The tip "Lay this run in the cleft (↑)" lies over the top 24 of the button's 56 pixels, and stays while the mouse is on it. A second click works. The two Twist tips lie over the lower row too.

**4. The cavity vanishes when the browser's graphics process restarts.**

- **Input:** open the page, and crash that process, as a graphics driver's reset can. I used the DevTools command `Browser.crashGpuProcess`. Wait ten seconds, and press ↑ ← ↑.
- **Right answer:** the whole picture comes back, as the snake does. SPEC.md has the player view the cavity through cutaway rock.
- **What it did:** the snake and its rings hang on a black page, with no rock, walls or sky, and the message says "This run hits the rock." Moves don't mend it. Turning the view brings back the walls, and resizing the window brings back the rest.

### For the owner to decide

1. **Should a mouse that's at rest undo a hint?** At 1280 by 800, press ↑ ← ↑ → → in The Nook, and leave the mouse at (716, 378), where there's no ring yet. Press ↑ H, and move the mouse by one pixel. The run swings to the ring that has appeared there, which is on no solution, and ↑ settles it. The message does change to "This run fits.", but the star has been spent.
2. **Should a short upright phone show the lower row of buttons?** At 390 by 664, as on a phone with the browser's bars showing, only 5 pixels of that row are in sight. So a warning says "Go back to the fork." while that button needs a scroll. README.md promises nothing under a width of 640.
3. **Should the strip work with forced colors,** as in Windows' high contrast? With those emulated, it has no crosses or dots, and settled cubes look like loose ones. Back to fork isn't highlighted either. The picture and the floors keep their colors.

### What else I tried

These held. All but the last two were in the built site.

- The message and the move buttons in 231 windows from 640 by 360 up, once with a mouse and once with touch. Only those of bug 2 failed. Long messages in four short touch windows, and resizing from 1 by 1 to 3840 by 2160.
- Double clicks and taps all along Next cleft, which has Rewind and Hint under it. Only a second tap that came about half a second late got through, and it took a hint in the next level.
- A drag that ends on Hint, right and middle clicks on a ring, two fingers, and a scroll that starts on a ring.
- A held F, a capital H, keys after a dialog closes, and Escape twice with a question over the list of clefts.
- Storage that the browser blocks. The page says that it can't save, and keeps its games and stars while it's open.
- A light color scheme, and reduced motion.
- In a test of the rules, 20,000 seeds of each size of wild cleft. Each had all its floors, and was won by following the hints.
- In a separate model, every board of the twelve levels that has no warning. On none is a run said to hit the rock when it would only stick out into the sky.

Touch was emulated. I didn't try a real phone or tablet, another browser or a screen reader, or listen to the sound.
