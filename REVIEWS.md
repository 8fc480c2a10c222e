# Reviews

## 2027-01-08, at a91f691

Two bugs, both in the page on a touch screen. I found no breach of the spec's rules on claims, kinds, reach or accounts, nor of the ticket's two "must hold" rules.

### Bugs

Both were seen in a development build, in Chromium with an emulated touch screen.

**1. A drag that's moving the camera can turn into a stroke, and paint over a painting.**

- **Input.** On a first visit in a window 1280 by 800, paused, choose Paint. Draw Cherry heart from pixel (700, 500) to (900, 500), which paints 312 hollows. Choose White swirl. Put a finger on the belts at (300, 500), and drag it to (330, 500). While it rests there, touch the display at (1000, 300) with a second finger, and lift that without moving it. Drag the first finger on to (900, 500), lift it, and reload.
- **Right answer.** The camera moves and the paint is as it was, just as without the second finger. The drag began off the display, and the page's tests say that even a pinch leaves no paint.
- **What it did.** The rest of the drag painted 328 hollows White swirl, and left 45 of the 312 cherries. That was kept, and there's no undo.

**2. On a phone held sideways, Paint and Hoppers put their subject under the controls.**

- **Input.** On a first visit on a touch screen 844 by 390, choose Paint, or Hoppers.
- **Right answer.** README.md says that Paint "brings the whole display into view between the controls", that Hoppers does so for all the belts, and that the controls fit a phone. It makes no exception for one held sideways.
- **What it did.** The bars leave 29 pixels between them. The display shrinks to 78 pixels across, and its two lower panels are under the hint and the brushes. The lower half of the belts is hidden likewise. At 844 by 340, as under a browser's toolbar, the bars overlap by 21 pixels, the hint covers most of the figures' labels, and only a sliver of the display shows. At 667 by 375 the bars leave 54 pixels, and the open report covers all eight kinds, in either tool's panel.

### For the owner to decide

These follow the README, but could hurt a viewer.

- **A second tab can erase a painting without asking.** I opened two tabs, painted 686 hollows in the first, and pressed Melt in the second. The next visit had no paint, and neither tab had said anything.
- **One press replaces a design that couldn't be read.** I cut the last five characters off a kept design. The page said that it couldn't be restored, and pressing Melt then overwrote it, paint and all.
- **A correction saves a box for far less than 30 seconds.** I dabbed the ticket's corner tile White swirl, and then Cherry heart, with the opening arms. When the box had ridden for 3 seconds, it took all 21 hollows. At 5 seconds it took 19, at 20 seconds 13, and at 1,799 ticks 7. Each of those three became a mixed box, and the tile was rushed too.
- **A scarce kind leaves gaps that the report doesn't explain.** Five minutes after I painted the whole display Cherry heart, it had about 2,100 gaps, and nothing was cut off. In 105 of 331 samples of an idle arm, the planner found no plan though its own harder search did. An earlier session found that searching harder closed only 1% of the gaps.
- **A stroke made while the GPU is away is applied when it's back.** With the page saying that it needs WebGPU, a drag with Paint in hand changed nothing. It painted 686 hollows, and kept them, once the GPU returned.

### What else I tried

- **The rules.** Three runs of 1,500 random changes, each over about ten minutes of factory time: dabs and wipes on the tiles of riding boxes, switches, reversals, arms, recipes and Melt. After each change I checked the claims, reach, the sum, each tile's newest box, and that paint had left old and distant boxes alone. Every hundredth design was written and restored.
- **The largest floor.** In Chromium, all 266 arms at 4× for 35 seconds: with no paint, with all cherries, and with random paint and two kinds being made. The sum held. With drawing left out, it kept up about 60 frames a second, and the worst frame took 0.1 s. I had no real GPU.
- **The page.** The ticket's case 7, shortcuts with nothing focused and behind dialogs, a stroke that leaves the window, a two-finger tap, and windows from 320 by 568 to 1920 by 950.
- **Too small to count.** Holding R makes the report flicker. A stroke goes on painting if you press 1 for Look in the middle of it. On a touch screen 1280 by 800, a very long report scrolls by 3 pixels.

## 2027-01-08, a second review, at e004014

This looked where the review above didn't, and that one's two bugs are still open. I found one new bug, in the camera, and that its second bug reaches further. Neither loses work. I found no breach of the spec's rules.

### Bugs

Both were seen in Chromium, on the site that `stet release` builds.

**1. On a small phone held upright, too, Paint puts part of the display under the controls.** The review above only saw this on a phone held sideways, so a cure for that alone won't do.

- **Input.** On a first visit on a touch screen 375 by 553, as under a small phone's browser bars, choose Paint.
- **Right answer.** README.md says that Paint "brings the whole display into view between the controls", and that the controls fit a phone. The hoppers' ticket asked for a phone 320 wide.
- **What it did.** The bars leave 75 pixels between them. The display is about 110 pixels across, and the hint covers most of its two lower panels. At 320 by 568 they leave 90 pixels, and the hint covers over a third of those panels. At 320 by 454 the bars overlap, by 24 pixels with Paint in hand and by 6 with Hoppers.

**2. In a wide window, Hoppers doesn't bring the belts into view after a small zoom on the display.**

- **Input.** On a first visit in a window 1920 by 950, paused, choose Paint. Point at the display's middle, at pixel (1500, 450), and scroll in by one notch, which is a `deltaY` of −100. Choose Hoppers.
- **Right answer.** All the belts come into view between the controls. README.md's only exception is when "you've moved or zoomed to a part of them yourself", and this zoom was on the display.
- **What it did.** The camera stayed where it was. Hoppers 1, 3, 5 and 7 were off the screen and hopper 8 was under the controls, so the panel was setting a hopper 1 that couldn't be seen. The same happened at 1366 by 650, pointing at (1060, 300). Pressing Belts is the way out.

### For the owner to decide

- **Wiping paint that has landed shows nothing for a minute.** At 1280 by 800, I drew 801 hollows of Blueberry gem with the broad brush, ran for 90 seconds, paused, and wiped the same path. The kept design then had no paint, but pictures of the window from before and after were the same, byte for byte. So a viewer can't see what a wipe took or missed until the new boxes come, and there's no undo.
- **A pinch paints if one finger starts early.** On a touch screen 390 by 760 with Paint in hand, the first finger slid 12 pixels on the display before the second landed. That painted 52 hollows, which were kept. A slide of 10 pixels painted none.
- **Tapping a switch round to where it was can leave a loop running backward.** On a first visit, tap the middle switch of the third line three times. Every switch is as it began, but the third hopper's loop has reversed, and that's kept. Neither README.md nor the help says that a switch can reverse belts.
- **With forced colors, as in a high-contrast theme, the palette is blank.** Seven of Paint's eight kinds are empty buttons, and only the chosen one has its color. The same goes for a kind that's out of a hopper's recipe. Their tooltips are the only way to tell them apart.
- **In an upright window, the report covers the display while you paint.** README.md says that it moves "to the left, off the display". At 820 by 1100 it hides over half of the upper left panel, and at 390 by 760 both upper panels.
- **One socket takes an arm that can never pick.** With the opening switches, that's the fifth from the left on the seventh line's upper side. An arm there packed nothing in two minutes, and nothing marks the socket.

### What else I tried

- **The page at random.** About 2,500 random steps with a mouse and 1,300 with touch: taps, drags, pinches whose fingers meet, the wheel, keys, buttons, and resizing by way of 1 by 1. The page never panicked, and its sum held after each step. Every 200 steps I reloaded, and the design came back the same.
- **Long shifts.** An untouched hour of factory time, in which the belts' mix and the gaps stayed steady. Twenty minutes of hoppers melting each other's chocolates took the count made to 800,000, and the figures and the report still fitted 1280 by 800.
- **What's kept.** Eleven odd texts, such as an empty one, deep nesting, an unknown kind, no recipes in the list and one piece of belt turned round. Each was taken or refused as it should be. With storage blocked, the page ran and said that changes weren't kept. Holding Enter on Start over never said yes.
- **The GPU.** After I crashed Chromium's GPU process, the page drew the same world again. I had no real GPU either.
- **The release.** `stet release` passed with the machine idle. An earlier run, while my own Chromium was busy beside it, failed at keeper.tests:106. I didn't keep its message, and that test passes alone, so I don't know that the load was the cause.
- **Too small to count.** A double click on Reroute during the tour stops the camera before it gets to the belts. A finger that swipes right from a panel, and not from the picture, can send the browser back a page.
