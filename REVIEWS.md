# Reviews

## 2027-01-08, at 7c16b36

One small bug, and three things for the owner to decide. The proved rules held in the built page.

### The bug

**A carving says that a level's game would be lost, and it wouldn't be.** It takes a game that was saved at a warning before there was chalk, with no move made since.

- **Input:** put this in local storage under `progress`, load the page, and click Clefts and then Snug.

      {"attempts":[{"cleft":{"level":"dip"},"moves":["west","north","east"],"was_helped":false}],"medals":[]}

- **Right answer:** the cleft is carved with no question. README.md says that such a game "opens as if its settled runs had just been played", and that nothing is asked unless a game would be dropped. A carving drops no level's game, and when the same runs are played today (→ ↑ ← ↑ ↑ in Dipper's Drop), nothing is asked.
- **What it did:** it asked "Carve a new wild cleft? Dipper's Drop has 5 of 14 cells filled. That game would be lost. Its chalk would go too." After "Yes, carve", Dipper's Drop still had its 5 cells and both crosses. So nothing is lost, but the player is warned off a safe move.

### For the owner to decide

README.md names each of these gaps.

1. **Should a move in one wild cleft wipe another's game without asking?** Carve a Snug cleft, and open a second tab. In the first, carve a Roomy one and fill half of it. Press ↑ once in the second, and reload the first. It opens the Snug cleft, and the Roomy game, at 13 of 26 cells, is gone for good, along with its cleft. A forgotten tab is enough.
2. **Should Back to fork settle an only way that brings a warning or the win?** TICKET.md says to settle every only way, but the chalk ticket's must-hold rule says that it ends with no warning and an open run on offer. Both can't hold, and the page keeps the older. In The Nook, ↑ ← ↑ → → ↑ → ↑ ↑ F ends at 6 of 10 with one golden ring, and ↑ then seals 2 cells. It stopped short like this in 73 of my 162 uses, so much of the ticket's complaint remains.
3. **Should a tab that has missed another's save replace it?** It wipes the help too, which README.md doesn't spell out. With The Nook saved at five runs and helped, ↑ in a tab that hadn't heard left one run and no help, and that game went on to earn the star. I had to plant the missed save: a tab that Chromium had frozen, and one from its back-forward cache, both caught up.

### What I tried

All but the last were in the built site, in Chromium, with its own key, mouse and touch events.

- The ticket's six cases.
- 6,000 random keys over the twelve levels, in two tabs and with reloads. After each, a separate model checked the saved runs, chalk and help, the warning, the strip's marks, Back to fork's counts and any star.
- Double clicks on Next cleft, the levels' cards and Start over. Keys with Ctrl or Alt, under How to play, and after the focused button goes off.
- A double click or tap on each ring of ten boards of The Great Chimney, in three windows, some of them scrolled.
- A save that's cut short, one with impossible moves and chalk, the largest seed, and full storage.
- The Great Chimney with all 13,816 failing runs chalked. It loads in about a second, and takes a hint and a settle in half that.
- The message and the move buttons in 15 windows from 640 by 360 up, with scroll bars showing.
- In a test of the rules, 1,500 seeds of each size of wild cleft, each won by following the hints.

I didn't try another browser or a screen reader, or listen to the sound.
