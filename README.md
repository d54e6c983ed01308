# The Tipping Cups

This is a marble run for builders to redraw and set off. A screw lifts marbles to a wall of 2,048 brass cups, which are joined by chutes and small lifts. A cup tips once it holds a marble for each of its outlets, so one more marble may do nothing, or may set off half the wall. Pointing at a cup previews the cascade, and the real one leaves a watercolor wash.

## A first run

Run `stet run`, and open http://127.0.0.1:8080 in a browser that has WebGPU. A cup is given here as (column, row), from 0 at the top left.

1. Press **Stop the screw**, and then choose **Rain** under **Layouts**.
2. Press **Top up**. Once nothing is rolling, there are 2,016 marbles in cups.
3. Point at (30, 0), the 31st cup of the top row. The page says "One more marble here tips 528 cups."
4. Click it. Once nothing is rolling, there are 1,953 in cups and 1,999 in the rack, and the largest cascade is 528.
5. Press **Rewind**. There are 2,016 in cups again, and 1,936 in the rack.
6. Press **Share**, which copies an address that opens this wall. It has 6,152 characters after its #, and ends in `ykLel1`.

You can also scroll or pinch to zoom, change the speed, and turn on the chimes. Press ? for the keys.

## The rules

Each part below lists the rules that are proved, for any layout. **Whatever isn't in those lists is at most tested.** The limits are known shortcomings. The proofs stop short of the pointer, the browser's storage, the page's words and the picture. To check it all, run `stet prove --thorough` and `stet test --thorough --scripts`.

### The machine

An outlet leads to one of a cup's six neighbors, and any that isn't downhill is a lift. A wall is *at rest* when no marble is rolling and no cup is full. Times are the machine's own, at 60 ticks a second. These rules are proved:

- There are always 4,000 marbles, and each is in just one place: a cup, a trip, the rack or the screw.
- Before the screw first turns, any layout is at rest, with at least 100 marbles in the rack.
- A cup only tips when it's full, and sends one marble down each outlet. A full cup tips by the next tick, and one with no outlets never does.
- A rolling marble lands where it was going within four seconds, unless you rewind or open another wall. One that lands on the floor joins the rack.
- Each turn of the screw takes the waiting marble, raises the others, and sends the top one to the top row. Left alone, a marble rolls down the rack within two and a half minutes, and leaves the screw within 4,048 more turns.
- The order of tipping doesn't matter. Two walls with the same layout and the same marbles come to rest having tipped each cup equally often.
- A cup is *flagged* exactly when no chain of outlets leads from it to the floor. While any cup is flagged, even one that no marble could reach, the clock and the screw stand still. There's then no preview, and no drop, Fill, Empty or Top up.
- Left alone, with the screw stopped and no cup flagged, the wall comes to rest. There's no useful limit on when.

Flagged cups are red. The page opens 18 seconds into the run. If a fresh wall's marbles run short, every row gets the same share of what it would have held. A layout with room for every marble isn't flagged, but the page says so if it runs dry.

The rack's marbles are only seen on the floor or the shelves. Emptied ones go straight to the floor, and those that land in a crowd push the others along, though none boards the screw any sooner. If you take the back of a crowd, the rest slip back.

### Dropping a handful

With Drop in hand, a click, a second tap or J drops the *handful*, which is the number beside Drop, from 1 to 20. Press the number to choose another, or use [ and ], which leaves the same tool in hand. It's 1 when the page loads, and only you change it. Fill, Top up and the screw ignore it. These rules are proved:

- A handful comes out of the rack, and lands together in the cup that was asked for. If the rack has fewer, those are dropped. On a wall that can run, only an empty rack refuses a drop.
- Each handful, and each marble from the screw, starts one cascade. Where cascades meet, a tip belongs to the one whose marble landed last.
- A wash covers every cup that its cascade tipped, and no other. It keeps its full strength while any of that cascade's marbles are rolling.

The page says so if the rack cut a handful short. A drop's wash can differ from its preview if other marbles are rolling. A tip that's caused by a cut counts toward the last marble that landed in the cup, so distant cuts can share a wash. If that cascade is over, it gets a new one.

### The preview

Point at a cup, tap it once, or move the ring to it with the six keys round J. After a drop, that cup has no preview until the cascade is over or the pointer has left. These rules are proved:

- The preview is of as many marbles as a click would drop, or of one if the rack is empty.
- With the screw stopped, a finished preview marks exactly the cups that will tip. Those that your drop makes tip more often are inked in blue, and the others are outlined, since they'd tip without it.
- That preview finishes if it's left alone. Until then, every marked cup will tip, but others may too.
- Just while the screw runs, the preview is an *estimate*. It starts afresh from what the cups hold when you choose another cup or handful, or use Fill, Empty, Empty all or Top up.
- Each frame takes up the drawn layout, runs the wall and then makes the preview, with the same controls. When no marble is rolling, the preview is of the cup that Drop is pointing at.

An estimate says "may", and starts afresh again when the marbles of Fill or Top up land.

**Limits.** Nothing is proved about how close an estimate is, and between fresh starts a long count may go on from the wall as it was. The preview doesn't warn you that the rack is empty.

### Top up, Fill and Empty

Top up brings every cup to one marble short of tipping. Fill does that for the cups that a stroke crosses, and Empty sends their marbles to the rack, as Empty all does for every cup. These rules are proved:

- Top up and Fill never bring a cup to tipping, counting the marbles on their way to it. They fill each of their cups as far as they can without taking the rack's last 100 marbles.
- Empty takes the marbles that are in its cups. Any that are rolling toward them still land.
- None of these changes an outlet, tips a cup or touches a cup that wasn't chosen.

If the spares run out, the page says how many cups are still short. A stroke crosses each cup that its ring goes round, and J acts on the ringed cup.

**Limits.** Undo covers none of these. Fill's message counts every cup that the stroke left short at any point, even one that it filled later.

### Drawing

Link adds outlets, Route makes a path the only way out, Comb turns a wide band, and Cut removes outlets. With these four, each direction's tracks have a color, and a key says which. These rules are proved:

- The machine runs the layout that it's given, and redrawing moves no marble by itself.
- Each of a cup's outlets leads to a different neighbor. Link removes no outlet, Cut adds none, and only Cut can take a cup's last one.

On a keyboard, hold Shift as you move the ring, to redraw, fill or empty on the way. A stroke follows only the finger, mouse or pen that began it, and another only ends it by being pressed on the wall. A second finger within 0.3 seconds of the first makes a pinch, which changes no outlet and moves no marble. So a finger's stroke waits that long to take effect, unless it lifts sooner, and is dropped if the browser cancels it meanwhile. A mouse's stroke acts at once. A stroke that has taken effect is kept as far as it got.

**Limits.** A cup that loses an outlet may then be full and tip, and nothing takes those tips back. A stroke goes on while the view moves, and past the view's edge. A pen acts as a mouse, so its first tap drops, whatever the hint says.

### Eddies

A cup's *journey* is the average number of chutes and lifts that a marble takes from there to the floor, if each outlet is equally likely. A layout has an *eddy* when any journey is over 5,000. The six ready-made layouts' longest are from 32 to 1,349.

The page warns of an eddy, and rings a cup in amber if a marble on the longest journey passes through it more often than through the average cup. The warning depends on the layout alone, and changes nothing that a marble does. It's brought up to date when a stroke ends, and is hidden while any cup is flagged. None of this is proved, but it's compared with a plain model.

**Limits.** The rings show the worst eddy and may miss others, and journeys of over 10³⁰ count as equally long. A wall with no warning can still tip for many minutes, since a cascade lasts until its slowest marbles are down.

### Saving and Undo

Your layout outlasts a reload, though the marbles start afresh, and all of a browser's tabs share it. If it can't be saved, the page says so. These rules are proved:

- A saved layout comes back as it was, from the text that it's saved as.
- Undo's history holds the last 100 steps, and every older layout that's marked as replaced. Undo and Redo move by one layout, and drop none.

The page asks before a ready-made layout replaces one of your own, even one that's kept. Opening a set-up asks too, unless your layout is kept or is the one that it holds. A yes marks your layout as replaced. If you undo past it and then draw, Undo comes to it after all the other steps.

**Limits.** Leaving, reloading or changing the layout in another tab clears Undo, replaced layouts and all. A change in another tab, even by visiting an address, also drops a stroke that's under way here, and can tip this tab's cups, so keep a set-up first. A browser that's killed may lose its last saves.

### Rewind and set-ups

A *set-up* is a layout, a number of marbles for each cup, and any *starting cup*, which is where you last dropped a handful. A rolling marble counts in the cup that it's bound for. Rewind puts the marbles back as they were just before your last drop, and leaves the layout as it's now drawn. These rules are proved:

- The wall remembers each cup's number from before each of the last 20 drops. Fill, Empty, Top up, redrawing, the screw and a refused drop change neither that nor the starting cup.
- Each Rewind takes one whole drop back, however long the wall has run since, and makes its cup the starting cup. Opening a set-up forgets every drop, and a fresh wall has no drops and no starting cup.
- Rewinding or opening gives each cup exactly its number, even on a flagged wall, and leaves no wash and nothing rolling. Of the other marbles, the first 100 go to the rack, the next 48 to the screw, and the rest to the rack.
- With the screw stopped, a run that came to rest repeats. Rewind, and at once drop as many marbles in that cup as fell before, and every cup tips as often as it did.
- A set-up comes back as it was from the text that it's kept and shared as. A text of another length is refused, and none can give the cups more than 4,000 marbles.

Rewinding and opening both stop the screw, and bring the starting cup into view. Four green arrowheads point at it, and keep their size as you zoom in. Any cups that are then full tip at once, and share one wash. Opening a set-up or a ready-made layout resets the largest cascade, but Rewind doesn't. A run that was rewound in mid-cascade repeats too.

**Keep** saves the set-up as it was when you pressed Keep, under a name of 1 to 40 characters, once trimmed. Case matters, and an accented letter or an emoji is one character. Up to 30 are listed under Layouts in every tab, and replacing or deleting one asks first. If one can't be kept, the page says why.

**Share** copies an address of under 8,000 characters that holds the set-up, or shows it if the browser won't copy. Visiting it opens the set-up once, so a reload keeps what you've drawn since.

A set-up's text ends in a CRC-32, which is checked each time that it's read. If the text is damaged, the page says so and changes nothing, and a kept one stays listed until it's deleted.

**Limits.** A handful that the rack cut short may be larger after Rewind, so to repeat that run, set the handful to the number that fell. A held W goes on rewinding, and there's no way forward again. A double click on "Keep it" can reach the wall. Names that only look alike are different names, and one can be invisible. If two tabs keep a set-up within a few milliseconds, there may be 31, or if they use one name, the later wins unasked. Some chat programs won't carry so long an address.

## What else is tested, and what isn't

The proofs don't rule out a panic, since some indexes, sizes and counters are only checked as the page runs. So two tests play the full wall through random strokes, drops, top-ups and rewinds, and compare it with a plain model. Others read the page's words and pixels, check its speeds, and check that a phone of 320 by 568 or more gives the wall over half of its height.

The page has only been run in Chromium, with a software GPU and simulated fingers, and never on a real GPU or phone. No test has a pen, or a browser that won't copy an address. The chimes' pitches are tested, but nobody has listened to them.

## The code

It's all in site/src.

- rules/ has the machine in whole numbers, and its proofs. Start with machine.stet. least_action.stet explains why the order doesn't matter, draining.stet and winding_down.stet why a cascade ends, and riding_up.stet why a marble comes back.
- world.stet adds time, motion, washes and the drops to rewind. promises.stet proves the rules that span several frames.
- A `Preview`, in rules/preview.stet, counts what a drop would tip. hover.stet keeps one up to date, and gives its answer as an `Outlook`, which report.stet sums up for the page. estimate.stet says when an estimate starts afresh.
- drawing.stet guards the layout that the page holds, tools.stet changes it, layout_text.stet spells it, and history.stet has Undo and Redo. journeys.stet and eddies.stet find its eddies.
- arrangement.stet has a set-up's marbles, set_up.stet and digits.stet its text, and naming.stet the rules for its name.
- draw/ has the shaders, and painter.stet puts them in order.
- page/ has the page's state and controls, and app.stet arranges them. stage.stet hears the pointer, stroke.stet follows a stroke, and hand.stet applies the tool. A change to the layout goes to workshop.stet, and one to the marbles waits in orders.stet for engine.stet's next frame.
- tests/ has a file for each feature, and model.tests. What they share is in tests/helpers, and a module's own tests lie beside it.

The page uses Stet's look, icons, dialog, menus, toasts, tooltips, shortcuts, storage and extra/gestures. It leaves extra/undo, which forgets its oldest step whatever that holds, and so can't spare a replaced layout. It takes extra/zoomable's rules and buttons but not its view, because the canvas has to be redrawn at each scale to stay sharp, and a drag has to be free to draw. The handful is a `menus.Menu` and not a `menus.Select`, which takes the page's shortcuts as typing while it has the focus. Kept set-ups have a key each in `Storage`, and not `storage.records`, which lists an item before it knows whether it could be saved.
