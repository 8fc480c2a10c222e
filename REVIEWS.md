# Reviews

## 2027-01-08, at a91f691

Two bugs, both in the page on a touch screen. I found no breach of the spec's rules on claims, kinds, reach or accounts, nor of the ticket's two "must hold" rules.

### Bugs

Both were seen in a development build, in Chromium with an emulated touch screen.

**1. A drag that's moving the camera can turn into a stroke, and paint over a painting.**

- **Input.** On a first visit in a window 1280 by 800, paused, choose Paint. Draw Cherry heart from pixel (700, 500) to (900, 500), which paints 312 hollows. Choose White swirl. Put a finger on the belts at (300, 500), and drag it to (330, 500). While it rests there, touch the display at (1000, 300) with a second finger, and lift that without moving it. Drag the first finger on to (900, 500), lift it, and reload.
- **Right answer.** The camera moves and the paint is as it was, just as without the second finger. The drag began off the display, and the page's tests say that even a pinch leaves no paint.
- **What it did.** The rest of the drag painted 328 hollows White swirl, and left 45 of the 312 cherries. That was kept, and there's no undo.

**2. On a phone held sideways, Paint and Hoppers put their subject under the controls.**

- **Input.** On a first visit on a touch screen 844 by 390, choose Paint, or Hoppers.
- **Right answer.** README.md says that Paint "brings the whole display into view between the controls", that Hoppers does so for all the belts, and that the controls fit a phone. It makes no exception for one held sideways.
- **What it did.** The bars leave 29 pixels between them. The display shrinks to 78 pixels across, and its two lower panels are under the hint and the brushes. The lower half of the belts is hidden likewise. At 844 by 340, as under a browser's toolbar, the bars overlap by 21 pixels, the hint covers most of the figures' labels, and only a sliver of the display shows. At 667 by 375 the bars leave 54 pixels, and the open report covers all eight kinds, in either tool's panel.

### For the owner to decide

These follow the README, but could hurt a viewer.

- **A second tab can erase a painting without asking.** I opened two tabs, painted 686 hollows in the first, and pressed Melt in the second. The next visit had no paint, and neither tab had said anything.
- **One press replaces a design that couldn't be read.** I cut the last five characters off a kept design. The page said that it couldn't be restored, and pressing Melt then overwrote it, paint and all.
- **A correction saves a box for far less than 30 seconds.** I dabbed the ticket's corner tile White swirl, and then Cherry heart, with the opening arms. When the box had ridden for 3 seconds, it took all 21 hollows. At 5 seconds it took 19, at 20 seconds 13, and at 1,799 ticks 7. Each of those three became a mixed box, and the tile was rushed too.
- **A scarce kind leaves gaps that the report doesn't explain.** Five minutes after I painted the whole display Cherry heart, it had about 2,100 gaps, and nothing was cut off. In 105 of 331 samples of an idle arm, the planner found no plan though its own harder search did. An earlier session found that searching harder closed only 1% of the gaps.
- **A stroke made while the GPU is away is applied when it's back.** With the page saying that it needs WebGPU, a drag with Paint in hand changed nothing. It painted 686 hollows, and kept them, once the GPU returned.

### What else I tried

- **The rules.** Three runs of 1,500 random changes, each over about ten minutes of factory time: dabs and wipes on the tiles of riding boxes, switches, reversals, arms, recipes and Melt. After each change I checked the claims, reach, the sum, each tile's newest box, and that paint had left old and distant boxes alone. Every hundredth design was written and restored.
- **The largest floor.** In Chromium, all 266 arms at 4× for 35 seconds: with no paint, with all cherries, and with random paint and two kinds being made. The sum held. With drawing left out, it kept up about 60 frames a second, and the worst frame took 0.1 s. I had no real GPU.
- **The page.** The ticket's case 7, shortcuts with nothing focused and behind dialogs, a stroke that leaves the window, a two-finger tap, and windows from 320 by 568 to 1920 by 950.
- **Too small to count.** Holding R makes the report flicker. A stroke goes on painting if you press 1 for Look in the middle of it. On a touch screen 1280 by 800, a very long report scrolls by 3 pixels.
