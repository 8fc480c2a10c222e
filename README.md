# The Assortment Line

A chocolate factory in the browser, written in Stet and drawn by WebGPU. Some 24,000 mixed chocolates ride loops of belt past seven slower lines of boxes. Each box is one tile of a picture, so each needs its own assortment. Arms pick the sweets that their boxes need, and the rest come around again. Finished boxes fly to a display of four panels, where any empty hollow glows. As the fourth picture starts to arrive, the oldest begins to be wrapped and shipped, and a new one grows in its place. But a tile that has any paint when its turn comes keeps its box until the new one has landed, so a painting can be seen whole.

    stet run     # serves it at http://127.0.0.1:8080
    stet test    # takes several minutes, since the page's tests draw in software
    stet prove

## What you can do

The camera tours the floor until you take over. You can pause, or run at a quarter or four times the speed. While the picture has the keyboard's focus, the arrows move it, + and − zoom, and Enter taps at its middle.

- **Look.** Drag, scroll or pinch, or tap a box to ride along with it. Rings show the sweet and the hollow that each arm has claimed.
- **Arms.** Tap a socket to add or remove an arm. The third line opens short of them, and its lamp stays lit until it stops leaving gaps.
- **Reverse.** Tap a belt to run its whole loop the other way. Where two cross, that's the one on top.
- **Reroute.** Tap one of ten switches to make its belts cross, turn back or run straight. That joins loops or cuts them apart, and a loop that has no hopper slowly runs out.
- **Paint.** Paint on the display with any of the eight kinds. A box that has only just started for a tile takes the change at once, as below. Other tiles jump the queue. Either way the box has a pink rim, and a box takes about a minute to come down its line. Until its chocolates land, paint is striped, or is a flat dot from close up. Paint outlasts the pictures under it, until you wipe it off. Where the box seen on a tile is meant for another kind than a wiped hollow now wants, that hollow at once shows the wanted kind, marked as waiting paint is, until the right box lands. A drag that begins off the display never paints. Once a second finger lands, even on a control, or you move the camera, nothing is painted until every finger has lifted. Choosing Paint brings the whole display into view between the controls, unless you've moved or zoomed to a part of it yourself. Where the tour, a ride on a box or one of the camera's buttons has left it doesn't count, nor does a zoom on the belts.
- **Hoppers.** Tap a hopper, or step to it in its panel, and choose its recipe: any of the eight kinds, or none. It tops up each slat with the scarcest kinds of its recipe. While its Melt is on, it first melts whatever on that slat isn't in its recipe, except a chocolate that an arm has claimed. Give to all copies its recipe and Melt to all eight. A change applies from the next slat. A hopper has a vat for each kind that it makes, and glows while Melt is on. They start with all eight kinds and Melt off. Choosing Hoppers brings all the belts into view between the controls, unless you've moved or zoomed to a part of them yourself. A zoom on the display doesn't count, nor does a view that still has all the belts in it, or most of the display.
- **Report.** This button, or the R key, opens and closes the line report, with any tool in hand. For each line it gives the number of arms, the gaps of each kind in the boxes that came off it in the last minute of factory time, and the kinds that are cut off from it. It names each kind by its color and one word, so that all seven lines fit a window 1280 by 800. Each line's number is on a sign at its start. With Paint in hand the report moves to the left, off the display, unless the camera is over the belts' half of the floor. In a narrow window it covers the display all the same. It scrolls if it has to, and never covers a control.
- **Start over.** This asks first. It then forgets your design and begins a new shift as on a first visit, with the camera, the tool, the report and the speed put back too.

In any window from 320 by 454 upright or 568 by 320 sideways, no control covers another, and Paint shows the display, and Hoppers the belts, at least half as tall as the window's shorter side. Until you move the camera, they're fitted again when the window changes size, or a notice comes or goes. In a small window, **More** holds the title, Start over, Help, the figures, the camera's buttons, the speed, and the hints for Paint and Hoppers. They come out in place of the report and the tool's panel, and fold away when you press More again, open the report, or choose a tool or a view.

Choosing Arms, Reverse or Reroute stops the camera where it is, if it isn't touring and the window's middle is over the belts' half of the floor, however it got there. Otherwise it goes to the Belts view.

With Reverse, Reroute or Hoppers in hand, each loop has a color of its own, which fades to a tint close up, and arrows show which way it runs.

A kind is cut off from a line if a box on the line has an empty hollow meant for it, and no new chocolate of that kind could ride from a hopper that makes it to a place where one of the line's arms can pick, without passing under a hopper that melts it. Chocolates already on the belts don't count, nor do removed arms. It's only a warning, and arms choose as they would without it.

When paint or a wipe changes a tile's assortment:

- If the tile's newest box has been riding its line for less than 30 seconds of factory time, it takes that change at once, even while paused. It keeps its place on the line, and gets a pink rim if any of it changed. The arms and the report go by its new assortment.
- It takes the change hollow by hollow, as far as it can. A hollow that holds a chocolate, or that an arm has claimed, stays as it was, since an arm keeps the plan that it has committed to. So does one whose kind this paint didn't change.
- If that box then has just the tile's assortment, the tile isn't rushed. Otherwise, or if it has no such box, it joins the queue for a new one.
- A tile that's already waiting keeps its place in the queue, and gets its new box, whatever its newest one has taken.

Nothing else changes a box's assortment. An arm that's removed finishes its move first, and one whose sweet is turned away by a change to the belts gives up its claim. A box that's replaced is seen on its tile until the new one has landed, though the figures count it as shipped, and the new one as on display, from when that leaves its line. A box whose tile is cleared before it has landed is wrapped in the air. If your device asks for less motion, the page opens paused.

## What's kept

The browser keeps your design: each hollow's paint, which sockets have arms, how each switch is set, which way each loop runs, and each hopper's recipe and Melt. It's kept after every tap, finished stroke or press in a hopper's panel that changes it, even while paused. Chocolates, boxes, figures, the camera, the tool, the report and the speed aren't kept.

- Every visit opens on the same shift, and the design then takes effect at once. The painted tiles whose assortment differs from the picture's are rushed, a panel at a time and row by row, and no box is changed. Added arms unfold once the factory runs, as they do after a tap.
- A design that was kept before hoppers had recipes is restored with the hoppers as they start.
- If what was kept can't be read, or describes a floor that can't exist, none of it is used. The page says so, and leaves it as it is until you start over or keep this tab's design in its place.
- If the browser won't keep a change, the factory goes on, and the page says so until one is kept.
- Each tab runs its own floor. It keeps a change only if nothing is kept, or what's kept is just what that tab last restored or kept itself. Otherwise its floor still takes the change, but what's kept is left alone. The page says why, and offers **Keep this design**. That asks first, and a yes keeps this tab's whole design in place of the other.
- Start over forgets whatever is kept, whichever tab kept it. Opening, watching or closing a tab keeps nothing.

## Limits

- **A browser has no lock on what's kept.** If two tabs each keep a change within a few milliseconds, the later can replace the earlier without asking. The earlier tab then says so at its next change.
- **A pinch paints if one finger starts early.** If the first finger has begun a stroke by the time the second lands, what it painted stays. A stroke begins once the finger has slid about 10 pixels.
- **The report looks at routes, and not at amounts.** A kind that isn't cut off may still be scarce. An arm just past a melting hopper may still get a few of a kind that's cut off, by claiming them before they go under it.
- **An idle arm doesn't search hard.** It takes the handiest chocolate of each kind, and only looks further before passing one box over for another. So when a kind is scarce, it may wait while a box that it could have served goes by.
- **Arms don't avoid each other.** They pass over one another, and nothing keeps two hands apart.
- **A switch can reverse belts.** When it joins two that run against each other, the longer part has its way.
- **A socket may have no picking place,** depending on the switches. An arm there picks up nothing.
- **A late correction often needs a new box,** since arms start to claim hollows within seconds.
- **A stroke made while the GPU is away takes effect when it's back.**
- **A review found the palette blank under forced colors,** as in a high-contrast theme.

## The rules

A tick is a sixtieth of a second of factory time. A belt is a chain of slats, and each slat has a row of pockets that hold one chocolate each. Every fifth tick, each slat is exactly at a stop, which is a fixed place on its loop. Each arm has a list of picking places on the belts. A dab is one touch of the brush.

These are **proved**, in site/src/rules. They hold throughout a shift, whatever you do in it.

- **Claims** (factory.stet). No chocolate is claimed by two arms, and nor is any hollow.
- **Boxes** (carton.stet, factory.stet). A hollow only ever holds the kind that it's meant for. A box starts empty, with the assortment that was ordered, and only paint changes that. It keeps every chocolate put in it, down the line and on its own tile, until it's shipped.
- **Reach** (factory.stet). An arm only commits to a pickup and a drop that it can reach in time, at its hand's average speed. The chocolate and the empty hollow will be there when the hand is, before the box leaves its line, and both moves then happen on time. A change to the belts calls off just those pickups whose chocolate will no longer come. The factory checks each plan as it's proposed, and accepts every sound one.
- **Accounts** (factory.stet, world.stet, ledger.stet). For each kind, the chocolates made equal those on the belts, in hands, in boxes on the lines, on display, shipped and melted. The page's figures add up in the same way, though only a test checks that each is under the right label. The counts made, shipped and melted never fall. A chocolate leaves its pocket only for the hand that claimed it, or to be melted. Using a tool doesn't itself make, ship or melt one, or take one from its pocket, hand or hollow.
- **Hoppers** (hoppers.stet, factory.stet, world.stet). As the factory runs, only the hoppers make or melt chocolates. A chocolate only appears under a hopper whose recipe has its kind. It's only melted under a hopper whose Melt is on and whose recipe lacks its kind, and never while an arm has claimed it. A recipe only changes when you set it, or when a design is restored. That the hoppers do top up and melt each slat is only tested.
- **The report** (report.stet, factory.stet, hoppers.stet). A line's gaps of each kind are exactly the empty hollows of the boxes that came off it in the last minute, whatever has become of them. A kind is listed as cut off just when the rule above says so, going by the arms' picking places. The count of arms is only tested.
- **The planner** (planner.stet, crew.stet, world.stet). The planner, which chooses each arm's next move, never proposes one that the factory refuses. It gives no plan to a busy arm or a removed one. When it chooses a box, the arm couldn't have served one that's farther down the same line. That counts only pickups at the arm's picking places, with the slats at their stops and the belts settled after any change, and a carry of at most 70 ticks. That it chooses a box at all is only tested.
- **Belts** (track.stet, world.stet). No two slats share a stop, and each is back at the same stop after a lap. A reversal or a switch leaves each slat at the stop that it last reached, though a switch's own stops move with its belts. When the slats are at their stops, the pocket that an arm expects at a place is exactly there. That Reverse and Reroute send the belts the right way is only tested.
- **Paint** (orders.stet). A dab paints every hollow under the brush and no other, and paint outlasts the pictures. A new box is ordered with its tile's paint, and the picture where there's none. If a dab changes a tile's assortment, the tile joins the queue, unless it's waiting already or fresh paint leaves its newest box with just that assortment. A dab queues no other tile. Waiting tiles keep their places, and go before the rest, oldest first.
- **Fresh paint** (orders.stet, factory.stet, world.stet). If a tile's newest box has ridden for under 30 seconds, it takes a dab's change in just those hollows that are empty and unclaimed. It keeps its place and its chocolates, and is marked for a pink rim if any hollow changed. Paint changes no other box: no older one, none of another tile, and none that has left its line. No other tool changes a box, and nor does restoring a design.
- **Newest boxes** (world.stet). Unless a tile is waiting to be rushed, its newest box is meant for just the assortment that's wanted there, whether it's on a line or on display. It may still have gaps.
- **Painted tiles** (world.stet). Once a tile has a box on display, it's never left without one while it has any paint. A box that's flying to the tile counts.
- **The design** (design.stet, world.stet, orders.stet). A design has just the floor's paint, arms, switches, directions, recipes and Melt, and reads back the same from the text that's kept. A floor takes all of a design or none of it. The tiles that then join the queue are just those whose assortment it changes. The rules above hold whatever the design is. That every real design is taken, even one from before recipes, and every impossible one refused, is only tested.
- **Lamps** (factory.stet, ledger.stet). A line's lamp is lit just when a box has come off it with a gap in the last ten seconds, whatever has become of that box.

These are proved of the page:

- **What's kept** (app.stet, keeper.stet). Unless you say yes to a question, a tab only writes to the browser's storage when it has just found nothing there, or the text that it last restored or kept. When it finds anything else, it has a notice to show. That the question is the right one, and that the notice is shown, is only tested.

**Where the proofs stop.** They don't cover what's drawn, or how the page turns a touch or a key into a dab or any other change. They take the belts' shape and the hollows' places as given, and say nothing of where a pocket is between two stops. They rule out two crashes, on a refused plan and in working out a pocket's place, but not others, such as an overflow.

Three things are **checked at run time**, whenever the belts change: that each stop is on the loops just once, that none is absurdly far from the floor, and that each hopper has a belt under it. The proofs about belts, hoppers and the planner rest on those. A test finds each piece of belt on just one loop for all 59,049 settings of the switches.

These are **only tested**:

- Where a hollow is at a tick, and that pockets move smoothly on every tick.
- Where pockets go when belts change between stops. A loop that's turned around slips back by up to 320, or about three chocolates, and the picture swings across that in half a second, however quickly the changes come.
- That the planner finds plans, and that an arm's picking places are those it can reach with no machinery over them. A slow search checks every choice on two busy floors.
- That a hand moves smoothly between its pickups and drops, and that an arm folds and unfolds smoothly.
- The hoppers' mix, that an untouched shift runs as it did before they had recipes, the order of unpainted tiles, that each order becomes a box, and when old boxes are shipped, such as that an unpainted tile is cleared at its turn.
- When the design is kept and restored, what two tabs do, what the page says when it can't keep or restore one, and what Start over puts back.
- Which gestures paint, and when they stop.
- What a tap or a button of the hopper's panel acts on, and that a stroke's dabs cover its path.
- The tools, the camera by mouse, pinch and keys, the figures and the report on the page, that the report fits a window 1280 by 800, and where Paint and Hoppers take the camera.
- That the controls keep apart and leave the floor its room. That's tried in 107 windows, by touch and by mouse, with this Chromium's fonts.
- The picture, with its stripes on waiting paint and wipes, the pink rims, the lines' numbers, the hoppers' vats and glow, the loops' colors and arrows, and an old box that stays until the new one has landed. The page's tests run a second world to the same tick, and compare pixels with it.

It has only been run on Chromium's software GPU, so its frame rate on a real one is unmeasured.

## The code

It's in site/src. rules/ is the world, which has no page or GPU in it: start with factory.stet, and then planner.stet and world.stet. Its longer lemmas are in rules/proofs. draw/ paints it, starting from scene.stet, and has no images. stage.stet holds the page's state and its frame loop, keeper.stet keeps the design in the browser, and app.stet has the markup.

saved/ records the layout of a kept design, so that `stet check` stops a change that couldn't read it.

The page uses Stet's look, icons, dialog, tooltips, shortcuts, extra/gestures and extra/data_table, which draws the report. It leaves out extra/zoomable, which scales markup, because here the GPU redraws the picture at each zoom and the tour steers the same camera. It leaves out toasts, because each of its notices has to go when its trouble does, and a toast can't be taken back. It leaves out the menus' popover for More, because that floats over the other controls. It uses `Storage` in place of `storage.slot`, which would follow other tabs' changes and can't be emptied.
