# The Assortment Line

A chocolate factory in the browser, written in Stet and drawn by WebGPU. Some 24,000 mixed chocolates ride loops of belt past seven slower lines of boxes. Each box is one tile of a picture, so each needs its own assortment. Arms pick the sweets that their boxes need, and the rest come around again. Finished boxes fly to a display of four panels, where any empty hollow glows. When the display is full, its oldest picture is wrapped and shipped, and a new one grows in its place.

    stet run     # serves it at http://127.0.0.1:8080
    stet test    # takes several minutes, since the page's tests draw in software
    stet prove

## What you can do

The camera tours the floor until you take over. You can pause, or run at a quarter or four times the speed.

- **Look.** Drag, scroll or pinch, or tap a box to ride along with it. Rings show the sweet and the hollow that each arm has claimed.
- **Arms.** Tap a socket to add or remove an arm. The third line opens short of them, and its lamp stays lit until it stops leaving gaps.
- **Reverse.** Tap a belt to run its whole loop the other way.
- **Reroute.** Tap one of ten switches to make its belts cross, turn back or run straight. That joins loops or cuts them apart, and a loop that has no hopper slowly runs out.
- **Paint.** Paint on the display with any of the eight kinds. Those tiles jump the queue in boxes with pink rims, which take about a minute to come down the line. Paint outlasts the pictures under it, until you wipe it off.

A box keeps the assortment that it started with. An arm that's removed finishes its move first, and one whose sweet is turned away by a change to the belts gives up its claim. Arms pass over each other and never collide. Nothing is saved across a reload. If your device asks for less motion, the page opens paused.

## The rules

These are **proved** of `Factory`, in site/src/rules/factory.stet. It holds every chocolate and no other module can write its fields, so they hold whatever the viewer or the planner does.

- No chocolate is claimed by two arms, and nor is any hollow.
- No hollow ever holds a chocolate of another kind than it's meant for.
- An arm is only ever committed to a plan whose pickup and drop are both within its reach, with time for each move at its hand's average speed. Until the pickup, the chocolate is in its pocket and due at that place on that tick. Until the drop, the hollow is empty and likewise due, before its box leaves the line. That stays true when belts are reversed or rerouted. The factory checks each plan as it's proposed, and it's proved to accept every sound one.
- For each kind, the chocolates made equal those on the belts, in hands, in boxes on the lines, on display and shipped.

The proofs take on trust the functions that say where a pocket or a hollow is at a tick, and say nothing of a call that panics.

These are **only tested**:

- Those functions, and that the belts form closed, smooth loops however they're switched.
- The planner: that it finds plans, favors the box that's about to leave, and picks nothing from under machinery.
- That a hand moves smoothly between its pickups and drops.
- The hoppers' mix, the order of the boxes, and that a box's assortment is what was painted.
- The tools and the camera by mouse, the figures on the page, and the picture. The page's tests run a second world to the same tick, and compare pixels with it.

It has only been run on Chromium's software GPU, so its frame rate on a real one is unmeasured.

## The code

It's in site/src. rules/ is the world, which has no page or GPU in it: start with factory.stet, and then planner.stet and world.stet. draw/ paints it, starting from scene.stet, and has no images. stage.stet holds the page's state and its frame loop, and app.stet has its markup.

The page uses Stet's look, icons, dialog, tooltips, shortcuts and extra/gestures. It leaves out extra/zoomable, which scales markup, because here the GPU redraws the picture at each zoom and the tour steers the same camera.
