# The Assortment Line

This is a chocolate factory to watch and meddle with. Some 24,000 mixed chocolates ride loops of belt past seven slower lines of boxes. Each box is one tile of a picture, so each needs its own assortment. Arms pick the sweets that their boxes need, and the rest come around again. Finished boxes fly to a display of four panels, where any empty hollow glows as a gap.

It needs a browser with WebGPU. It has only been run on Chromium's software GPU, so its frame rate on a real one is unmeasured. It's written in Stet, and these commands run and check it:

    stet run     # serves it at http://127.0.0.1:8080
    stet test    # takes about a quarter of an hour, since the page's tests draw in software
    stet prove

## A first visit

Open the page in a window about 1280 by 800. The factory is already at work, with 135 arms and 44 gaps. The third line from the top is short of arms, so it keeps adding gaps, and the blue lamp at its right end is lit.

1. Press **Pause** (the button with two bars) straight away, unless the page has opened paused.
2. Press **Arms**, and then **Belts**. Each empty socket has a yellow plus.
3. Tap the 23 empty sockets along both sides of the third line. The figures now show 158 arms.
4. Press **1×** to run the factory. A few more gaps come from boxes that were nearly finished, and within 20 seconds the lamp goes out.
5. Press **Report**. It counts the last minute's gaps, so it shows none about 70 seconds after you pressed 1×. The figures keep their gaps, because those boxes are still on display. If the factory hadn't yet run when you added the arms, they stay at 50.
6. Press **Paint**, and choose the red swatch, which is Cherry heart. Tap the top left tile of the lower right panel, and a striped red dab appears there.
7. Wait 70 seconds, or press **4×** and wait 18. A box with a pink rim comes down a line and flies to that tile, and the stripes become cherries.

Your arms and paint will be there on your next visit, until you press **Start over**.

## The tools

- **Look.** Drag, scroll or pinch to move the camera, or tap a box to ride along with it. Rings show the sweet and the hollow that each arm has claimed.
- **Arms.** Tap a socket to add an arm there. Tap it again to remove the arm.
- **Reverse.** Tap a belt to run its whole loop the other way. Where two belts cross, you get the one on top.
- **Reroute.** Tap one of the ten switches to make its belts cross, turn back or run straight. That joins loops or cuts them apart, and a loop that has no hopper slowly runs out.
- **Paint.** Tap or drag on the display with any of the eight kinds, or wipe paint off. The factory makes boxes to match, and a box takes about a minute to come down its line.
- **Hoppers.** Tap a hopper, or step to it in its panel, and choose its recipe, which can have any of the eight kinds or none. Turn on its Melt to have it melt the other kinds. Give to all copies its recipe and Melt to all eight.
- **Report.** This button, or the R key, opens and closes the line report with any tool in hand. For each line it gives the arms, the recent gaps, and the kinds that can't reach it.
- **Start over.** This asks first, and then forgets your design and begins a new shift. The camera, the tool, the report and the speed also go back to how they are on a first visit.

You can pause, or run at a quarter or four times the speed. While the picture has the keyboard's focus, the arrows move it, + and − zoom, and Enter taps at its middle. Help lists the other keys.

## What is proved, and what is only tested

The brief's four rules are proved, and hold throughout a shift, whatever you do in it and whatever design was restored.

1. **No chocolate is claimed by two arms,** and nor is any hollow.
2. **A hollow only ever holds the kind that it's meant for.**
3. **An arm only commits to a pickup and a drop that it can reach in time,** at its hand's average speed. The chocolate and the empty hollow will be there when the hand is, before the box leaves its line, and both moves then happen on time. A change to the belts calls off just those pickups whose chocolate will no longer come.
4. **Every chocolate is accounted for.** For each kind, the chocolates made equal those on the belts, in hands, in boxes on the lines, on display, shipped and melted. The page's figures add up in the same way.

Many of the exact rules in the next section are proved in the same way, and each of those is marked *Proved*. They cover the boxes, the planner, the belts, the hoppers, the report, the lamps, paint, and what's kept.

The rules that aren't marked are only tested. So are these things, which the proved rules depend on or leave out:

- Each figure is under the right label, and each order becomes a box.
- The planner finds plans at all, and an arm's picking places are those that it can reach with no machinery over them. A slow search checks every choice on two busy floors.
- Each hollow is where it should be at each tick. Pockets move smoothly on every tick, hands do so between their pickups and drops, and arms fold and unfold smoothly.
- Reverse and Reroute send the belts the right way.
- A tap or a button acts on the right thing, and a stroke's dabs cover its path.
- The page asks the right question before it forgets or replaces a design, and shows the notice that it has.
- The picture shows what's in the world. The page's tests run a second world to the same tick, and compare pixels with it.

The proofs don't cover what's drawn, or how the page turns a touch or a key into a change. They take the belts' shape and the hollows' places as given, and say nothing of where a pocket is between two stops. They rule out two crashes, on a refused plan and in working out a pocket's place, but not others, such as an overflow.

Three things are checked at run time, whenever the belts change: each stop is on the loops just once, none is absurdly far from the floor, and each hopper has a belt under it. The proofs about belts, hoppers and the planner rest on those checks. A test finds each piece of belt on just one loop for all 59,049 settings of the switches.

## The exact rules

All times are factory time, and a *tick* is a sixtieth of a second. A belt is a chain of *slats*, and each slat has a row of *pockets* that hold one chocolate each. Every fifth tick, each slat is exactly at a *stop*, which is a fixed place on its loop. Each arm has a list of *picking places* on the belts. A *dab* is one touch of the brush.

### Chocolates and boxes

- *Proved.* A chocolate leaves its pocket only for the hand that claimed it, or to be melted. The counts made, shipped and melted never fall.
- *Proved.* Using a tool doesn't itself make, ship or melt a chocolate, or take one from its pocket, hand or hollow.
- *Proved.* A box starts empty, with the assortment that was ordered, and only paint changes that assortment. It keeps every chocolate put in it, down the line and on its own tile, until it's shipped.
- The panels are filled in turn, each from its middle. As the fourth picture starts to arrive, the oldest begins to be wrapped and shipped, and a new one grows in its place. A tile that has no paint is cleared at its turn.
- A box that's replaced is seen on its tile until the new one has landed. But the figures count it as shipped, and the new one as on display, from when the new one leaves its line.
- A box whose tile is cleared before it has landed is wrapped in the air.

### Arms

- *Proved.* The factory checks each plan as it's proposed, and accepts every sound one. The planner, which chooses each arm's next move, never proposes one that's refused. It gives no plan to a busy arm or a removed one.
- *Proved.* When the planner chooses a box, the arm couldn't have served one that's farther down the same line. That counts only pickups at the arm's picking places, with the slats at their stops and the belts settled after any change, and a carry of at most 70 ticks.
- An arm that's removed finishes its move first. An arm that's added unfolds once the factory runs, whether it came from a tap or from a kept design.

### Belts

- *Proved.* No two slats share a stop, and each is back at the same stop after a lap. When the slats are at their stops, the pocket that an arm expects at a place is exactly there.
- *Proved.* A reversal or a switch leaves each slat at the stop that it last reached, though a switch's own stops move with its belts.
- A loop that's turned around between stops slips back by up to about three chocolates, which is 320 of the floor's units. The picture swings across that in half a second, however quickly the changes come.
- A switch can reverse belts, since the longer part has its way when it joins two that run against each other.
- With Reverse, Reroute or Hoppers in hand, each loop has a color of its own, which fades to a tint close up, and arrows show which way it runs.

### Hoppers

- *Proved.* As the factory runs, only the hoppers make or melt chocolates. A chocolate only appears under a hopper whose recipe has its kind.
- *Proved.* A chocolate is only melted under a hopper whose Melt is on and whose recipe lacks its kind, and never while an arm has claimed it.
- *Proved.* A recipe only changes when you set it, or when a design is restored.
- At each slat, a hopper first melts all that it may, and then tops the slat up with the scarcest kinds of its recipe. A change applies from the next slat.
- The hoppers start with all eight kinds and Melt off. Each shows a vat for each kind that it makes, and glows while Melt is on.

### Paint

A wipe counts as paint here, and leaves a hollow wanting the picture's kind again. These rules say what the factory makes:

- *Proved.* A dab paints every hollow under the brush and no other. Paint outlasts the pictures under it, until you wipe it off.
- *Proved.* A new box is ordered with its tile's paint, and with the picture where there's none.
- *Proved.* If a tile's newest box has ridden its line for less than 30 seconds, it takes a dab's change at once, in just those hollows that are empty and unclaimed and whose kind the dab changed. It keeps its place and its chocolates. Paint changes no other box.
- *Proved.* If a dab changes a tile's assortment, the tile joins the queue for a rushed box, unless it's waiting already or the rule above leaves its newest box with just that assortment. A dab queues no other tile.
- *Proved.* Waiting tiles go before the rest, oldest first. Each keeps its place until a new box is ordered for it, whatever its newest one has taken.
- *Proved.* A box is marked for a pink rim if it was rushed, or if paint has changed any of its hollows.
- *Proved.* Unless a tile is waiting, its newest box is meant for just the assortment that's wanted there, whether it's on a line or on display. It may still have gaps.
- *Proved.* Once a tile has a box on display, it's never left without one while it has any paint, so a painting can be seen whole. A box that's flying to the tile counts.
- Paint takes effect even while the factory is paused, and the arms and the report go by a box's new assortment.

These say what you see, and which gestures paint:

- Until its box lands, paint is striped, or is a flat dot from close up.
- Where the box seen on a tile is meant for another kind than a wiped hollow now wants, that hollow at once shows the wanted kind. It's marked as waiting paint is, until the right box lands.
- A drag that begins off the display never paints. Once a second finger lands, even on a control, or you move the camera, nothing is painted until every finger has lifted.
- Enter doesn't tap, with any tool, while a finger or the mouse's button is down on the picture.

### The report and the lamps

- *Proved.* A line's lamp is lit just when a box has come off it with a gap in the last ten seconds, whatever has become of that box.
- *Proved.* A line's gaps of each kind are exactly the empty hollows of the boxes that came off it in the last minute, whatever has become of them.
- *Proved.* A kind is listed as *cut off* from a line just when a box on the line has an empty hollow meant for it, and no new chocolate of that kind could ride from a hopper that makes it to a picking place of one of the line's arms without passing under a hopper that melts it. Chocolates already on the belts don't count, nor do removed arms.
- That list is only a warning, and arms choose as they would without it.
- The report counts each line's arms, and each line's number is on a sign at its start. It names each kind by its color and one word, so that all seven lines fit a window 1280 by 800. It scrolls if it has to, and never covers a control.
- With Paint in hand the report moves to the left, off the display, unless the camera is over the belts' half of the floor. In a narrow window it covers the display all the same.

### The camera

- The camera tours the floor until you take over. If your device asks for less motion, the page opens paused, with no tour.
- Choosing Paint brings the whole display into view between the controls, unless you've moved or zoomed to a part of it yourself. Where the tour, a ride on a box or one of the camera's buttons has left it doesn't count, nor does a zoom on the belts.
- Choosing Hoppers does the same for all the belts. There a zoom on the display doesn't count, nor does a view that still has all the belts in it, or most of the display.
- Until you move the camera, either of those views is fitted again when the window changes size, or a notice comes or goes.
- Arms, Reverse and Reroute have a looser rule. If the camera isn't touring, and the window's middle is within the width of the Belts view, it stops where it is, however it got there. Otherwise it goes to the Belts view.

### Small windows

- In any window from 320 by 454 upright or 568 by 320 sideways, no control covers another. Paint shows the display, and Hoppers the belts, at least half as tall as the window's shorter side. That's tried in 107 windows, by touch and by mouse, with Chromium's fonts on the test machine.
- In a small window, or on a tablet's touch screen under 1200 by 920, **More** holds the title, Start over, Help, the figures, the camera's buttons, the speed, and the hints for Paint and Hoppers.
- Those come out in place of the report and the tool's panel. They fold away when you press More again, open the report, or choose a tool or a view.

### What's kept

- *Proved.* Your *design* has just each hollow's paint, which sockets have arms, how each switch is set, which way each loop runs, and each hopper's recipe and Melt. It reads back the same from the text that's kept.
- The browser keeps it after every tap, finished stroke or press in a hopper's panel that changes it, even while paused. Opening, watching or closing a tab keeps nothing. Chocolates, boxes, figures, the camera, the tool, the report and the speed are never kept.
- Every visit opens on the same shift, and the design then takes effect at once. Every real design is taken, and one that has no recipes is restored with the hoppers as they start.
- *Proved.* A floor takes all of a design or none of it, and no box is changed. The tiles that then join the queue are just those whose assortment it changes.
- Those tiles are rushed a panel at a time, and row by row.
- If what was kept can't be read, or describes a floor that can't exist, none of it is used, and the page says so. If the browser won't keep a change, the factory goes on, and the page says so until one is kept.
- *Proved.* Unless you say yes to a question, a tab only writes to the browser's storage when it has just found nothing there, or the text that it last restored or kept. When it finds anything else, it has a notice to show.
- Each tab runs its own floor, which takes a change even when it can't be kept for that reason. The page then shows why, and offers **Keep this design**. That asks first, and a yes keeps this tab's whole design in place of the other.
- Start over forgets whatever is kept, whichever tab kept it, and whether or not it can be read.

## Limits

- **A browser has no lock on what's kept.** If two tabs each keep a change within a few milliseconds, the later can replace the earlier without asking. The earlier tab then says so at its next change.
- **A late correction often needs a new box,** since arms start to claim a box's hollows within seconds.
- **A pinch paints if one finger starts early.** If the first finger has begun a stroke by the time the second lands, what it painted stays. A stroke begins once the finger has slid about 10 pixels.
- **A stroke made while the GPU is away takes effect when it's back.**
- **A socket may have no picking place,** depending on the switches. An arm there picks up nothing.
- **An idle arm doesn't search hard.** It takes the handiest chocolate of each kind, and only looks further before passing one box over for another. So when a kind is scarce, it may wait while a box that it could have served goes by.
- **Arms don't avoid each other.** They pass over one another, and nothing keeps two hands apart.
- **The report looks at routes, and not at amounts.** A kind that isn't cut off may still be scarce. An arm just past a melting hopper may still get a few of a kind that's cut off, by claiming them before they go under it.
- **A review found the palette blank under forced colors,** as in a high-contrast theme.

## A map of the code

The code is in site/src, where a box is called a carton. Each file's tests are beside it.

**rules/** is the world, which has no page or GPU in it. Start with factory.stet, which proves the brief's four rules with carton.stet and ledger.stet, and then read planner.stet and world.stet. The other proved rules are in track.stet (belts), crew.stet (arms), hoppers.stet, orders.stet (paint), report.stet and design.stet. The longer lemmas are in rules/proofs.

**draw/** paints the world, starting from scene.stet, and has no images.

**The page** is the rest:

- app.stet, panels.stet, report_panel.stet and help.stet have the markup, and site/style.css has the layout.
- stage.stet has the frame loop and Start over. The page's other state is in controls.stet (what you've chosen), touches.stet (gestures), viewport.stet (the camera), figures.stet (the counts) and screen.stet (the GPU).
- director.stet decides where the camera goes, using the views in camera.stet and the extents in halves.stet.
- tools.stet finds what a tool would act on, and playback.stet applies it and runs the world by the viewer's clock. flights.stet says where each carton is seen, and wipes.stet remembers which hollows were wiped.
- keeper.stet keeps the design in the browser. It and app.stet have the claims about storage.

The tests share their worlds through rules/helpers.tests, and drive the page through viewer.tests. app.tests follows the first visit above. saved/ records the layout of a kept design, so that `stet check` stops a change that couldn't read it.

The page uses Stet's look, icons, dialog, tooltips, shortcuts, extra/gestures and extra/data_table, which draws the report. It leaves out these parts:

- It leaves out extra/zoomable, which scales markup, because here the GPU redraws the picture at each zoom and the tour steers the same camera.
- It leaves out toasts, because each of its notices has to go when its trouble does, and a toast can't be taken back.
- It leaves out the menus' popover for More, because that floats over the other controls.
- It uses `Storage` in place of `storage.slot`, which would follow other tabs' changes and can't be emptied.
