# The Tipping Cups

A screw lifts marbles to a wall of 2,048 brass cups, which are joined by chutes and small lifts. A cup tips once it holds a marble for each of its outlets, so one more marble may do nothing, or may set off half the wall. Each cascade paints a watercolor wash over the cups that it tipped. Marbles that reach the floor roll down a rack, and ride the screw back up.

    stet run    # serves it at http://127.0.0.1:8080, for a browser that has WebGPU

- **Point** at a cup to see everything that one more marble would tip, and **click** to drop it. On a touch screen, tap twice.
- **Stop the screw** for an exact preview. The cups that your marble would tip are inked in blue, and any that rolling marbles will tip anyway are outlined. While the screw runs, the preview is only an estimate from what the cups hold.
- **Redraw** the wall. Link adds outlets, Route makes a path the only way out, Comb turns a wide band, and Cut removes outlets. Cups with no way down turn red. Your layout is kept across a reload, though the marbles start afresh.
- **Top up** the cups to one marble short of tipping, for as long as the rack has spares, and then drop one. There are six layouts to start from.
- Scroll or pinch to zoom, slow time down, or turn on the chimes. Press ? for the keys.

## Its rules

These are proved, for any layout:

- **There are always 4,000 marbles** in the cups, on their way somewhere, in the rack or on the screw.
- **A cup only tips when it's full, and sends one marble down each outlet.** While the machine runs, a full cup tips by the next tick. A cup with no outlets never tips.
- **The order doesn't matter.** Two walls that had the same layout and the same marbles, and have both come to rest, tipped each cup equally often.
- **With the screw stopped, a finished preview is exact.** If you drop that marble and leave the wall to come to rest, the cups that tip are just the ones that were marked. Lifts can make a cascade extremely long, so the page may say that it's still counting. Even then, no marked cup fails to tip.
- **A cup is flagged exactly when no chain of outlets leads from it to the floor.** While any cup is flagged, the machine doesn't step, the screw doesn't turn, and no marble can be dropped.

These are only tested:

- A cascade always ends if no cup is flagged, and so its preview finishes.
- Each marble keeps its identity, and one that reaches the floor comes back up.
- While marbles are rolling, which of the marked cups are inked and which are outlined.
- The washes, the tools, the ready-made layouts, saving, and the page's controls, numbers and words.
- The picture. The page's tests look at pixels for cups, chutes, lifts, marbles, the screw, washes, the preview and the flags. They use a software GPU, and it hasn't been run on a real one. The chimes' pitches are tested, but nobody has listened to them.

To check it all, run `stet prove --thorough` and `stet test --thorough --scripts`.

## Choices where the brief is silent

- One stranded cup stops the whole machine, even if no marble could reach it.
- An outlet goes to one of a cup's six neighbors. Any that isn't downhill is a lift.
- A marble that's dropped by hand comes out of the rack. If a layout has room for every marble, the screw runs dry, and the page says so.
- When cascades meet, a tip belongs to the one whose marble landed last.

## The code

It's all in site/src.

- rules/ has the machine in whole numbers, and its proofs. Start with machine.stet. least_action.stet explains why the order doesn't matter.
- world.stet adds time, motion, washes and the preview. The files beside it hold the scene's geometry, the tools and the layouts.
- draw/ has the shaders, and painter.stet puts them in order.
- page/ has the controls and the frame loop, and app.stet arranges them.

The page uses Stet's look, icons, dialog, menus, toasts, tooltips, shortcuts, extra/gestures and extra/undo. It takes extra/zoomable's rules and buttons but not its view, because the canvas has to be redrawn at each scale to stay sharp, and a drag has to be free to draw.
