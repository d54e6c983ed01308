# The Tipping Cups

A screw lifts marbles to a wall of 2,048 brass cups, which are joined by chutes and small lifts. A cup tips once it holds a marble for each of its outlets, so one more marble may do nothing, or may set off half the wall. Each cascade paints a watercolor wash over the cups that it tipped. Marbles that reach the floor roll down a rack, and ride the screw back up.

    stet run    # serves it at http://127.0.0.1:8080, for a browser that has WebGPU

- **Point** at a cup to see everything that one more marble would tip, and **click** to drop it. On a touch screen, tap twice. On a keyboard, the six keys round J go from cup to cup, J drops a marble, and Shift redraws as you go.
- **Drop a handful** of up to 20 with one click, by choosing the number beside Drop.
- **Stop the screw** for an exact preview. The cups that your drop would tip are inked in blue, and any that rolling marbles will tip anyway are outlined. While the screw runs, the preview is only an estimate from what the cups hold, and says "may". It starts afresh whenever you choose another cup or handful, or use Fill, Empty, Empty all or Top up, and again when the marbles of Fill or Top up land. Between those, a long count may go on from the wall as it was.
- **Redraw** the wall. Link adds outlets, Route makes a path the only way out, Comb turns a wide band, and Cut removes outlets. With any of those in hand, each direction's tracks have a color, and a key says which. Cups with no way down turn red. Your layout is kept across a reload, though the marbles start afresh. All of a browser's tabs share it, and drawing in one clears the others' Undo.
- **Undo** goes back through your last 100 steps, and then through each older layout that you agreed to replace, however much you've drawn since. Leaving, reloading or changing the layout in another tab clears it.
- **Watch for eddies.** If marbles would circle for a very long time, the page warns you and rings the place in amber.
- **Top up** the cups to one marble short of tipping, for as long as the rack has spares, and then drop one. If the spares run out, the page says how many cups are still short. There are six layouts to start from, and the page asks before one replaces yours.
- **Set a run up** with Fill and Empty, **Rewind** it to try a change, **Keep** it under a name, and **Share** it as an address.
- Scroll or pinch to zoom, slow time down, or turn on the chimes. Press ? for the keys.

## Handfuls

The *handful* is how many marbles a drop has. It's the number beside Drop, from 1 to 20.

- **Press the number to choose another,** or use [ and ] for one fewer or one more. It's 1 each time that the page loads, and nothing else changes it. It isn't part of a set-up.
- **A click, a second tap or J drops that many** into the cup, all together, out of the rack. If the rack has fewer, those are dropped, and the page says how many. With an empty rack or a red cup, the drop is refused.
- **A handful is one drop.** It starts one cascade, with one wash, makes its cup the starting cup, and is taken back by one Rewind.
- **The preview is of what a click would drop,** which is the handful, or as much of it as the rack has. So with the screw stopped, it still marks exactly the cups that will tip. The page says how many marbles it's for.
- **A handful that the rack cut short may be larger after Rewind,** which refills the rack before the screw. To repeat that run, set the handful to the number that was dropped.
- The handful makes no difference to Fill, Top up or the screw.

## Set-ups

A *set-up* is a layout, a number of marbles for each cup, and any *starting cup*, which is where you last dropped a marble. In taking one from the wall, a rolling marble counts in the cup that it's bound for.

- **Fill** (F) and **Empty** (E) act on just the cups that a stroke crosses. Fill tops them up by Top up's rules, and says if the spares run out. Empty sends their marbles to the rack, and **Empty all** does that for every cup. None of these changes an outlet, tips a cup, is covered by Undo, or works while a cup is red. On a keyboard, J acts on the ringed cup, and Shift on each cup as you go.
- **Rewind** (W) puts the marbles back as they were just before your last drop, even in mid-cascade, and makes its cup the starting cup. Each further press goes back another drop, up to 20. Fill, Top up and refused drops don't count. The layout stays as it's now drawn, and a cup that's then full tips as usual. Reloading, or opening a set-up or a ready-made layout, forgets the drops.
- **Keep** saves the wall's set-up under a name of 1 to 40 characters, once trimmed. Up to 30 are listed under Layouts, to open or delete. Replacing or deleting one asks first. They outlast a reload, and all of a browser's tabs share them. If one can't be kept, the page says why.
- **Share** copies an address of under 8,000 characters that holds the whole set-up. Visiting it opens that once, so a later reload keeps what you've drawn since. If it's cut short or damaged, the page says so and changes nothing.
- **Opening a set-up** either way asks before replacing a layout that's neither ready-made nor kept. Undo brings that layout back.
- **Rewinding and opening** both stop the screw, clear the washes and leave nothing rolling from before, and both work while cups are red. Each cup gets exactly its number. Of the other marbles, the first 100 go to the rack, the next 48 to the screw, and the rest to the rack. The starting cup is brought into view.
- **Four green arrowheads point at the starting cup.** Each drop moves them. A fresh wall has none. Zooming in doesn't enlarge them, and they stay close to their cup.

## Eddies

A cup's *journey* is the average number of chutes and lifts that a marble takes from there to the floor, if every outlet of each cup is equally likely.

- **A layout has an eddy when any journey is over 5,000.** The ready-made layouts' longest are from 32 to 1,349.
- **A cup is amber if a marble on the longest journey passes through it more often than through the average cup.** So the marks show the worst eddy and may miss others, and a cup that a marble passes just once is never amber. Journeys of over 10³⁰ count as equally long.
- It's only a warning. It depends on the layout alone, and changes nothing that a marble does or a preview marks. It's brought up to date when a stroke ends, and is hidden while any cup is red.
- **A wall with no warning can still tip for many minutes.** A journey is one marble's average, and a cascade lasts until its slowest marbles are down.

## Its rules

These are proved, for any layout. A *flagged* cup is one that's shown in red. A wall is *at rest* when no marble is rolling and no cup is full. Times are the machine's own, at 60 ticks a second, and its clock stands still while a cup is flagged.

- **There are always 4,000 marbles,** and each is in just one place: a cup, a trip to somewhere, the rack or the screw.
- **Any layout starts at rest, with at least 100 marbles in the rack.** That's before the screw first turns. The page opens 18 seconds into the run, when the screw has taken 18 of them.
- **A cup only tips when it's full, and sends one marble down each outlet.** While the machine runs, a full cup tips by the next tick. A cup with no outlets never tips.
- **A rolling marble lands where it was going** within four seconds, and one that lands on the floor joins the rack. Only Rewind, or opening a set-up or a layout, cuts its trip short.
- **A marble in the rack rides back up.** Each turn of the screw takes the marble that's waiting, raises the others, and sends the top one to a cup in the top row. If you leave the machine alone, a marble rolls down the rack within two and a half minutes, and leaves the top of the screw within 4,048 more turns.
- **The order of tipping doesn't matter.** If two walls have the same layout and are given the same marbles, then once both are at rest, they've tipped each cup equally often.
- **With the screw stopped, a finished preview is exact.** Drop the handful and leave the wall to come to rest, and the cups that tip are just the ones that were marked. The inked cups are those that your drop makes tip more often, and the outlined ones would tip without it. While the page is still counting, every marked cup will tip, but others may too.
- **The preview is of as many marbles as a click would drop.** With an empty rack it's of one marble, though none can be dropped.
- **A preview counts as an estimate just while the screw runs.** Nothing is proved about how close an estimate is.
- **An estimate starts from what the cups then hold** when it's asked for another cup or handful, and when Fill, Empty or Top up has interrupted one. That it starts again when their marbles land is only tested.
- **Left alone, with the screw stopped and no cup flagged, the wall comes to rest, and a preview finishes.** There's no useful limit on when. An eddy can outlast anyone's patience.
- **A handful goes whole to the cup that was asked for,** as far as the rack allows. Its marbles come out of the rack, and land together. It's refused only if a cup is flagged or the rack is empty.
- **The machine runs the layout that it's given.** Redrawing moves no marble by itself. But a cup that loses an outlet may then be full and tip, and Undo doesn't put those marbles back.
- **A cup is flagged exactly when no chain of outlets leads from it to the floor.** While any cup is flagged, the machine doesn't step, the screw doesn't turn, no marble can be dropped, and there's no preview.
- **A wash covers every cup that its cascade tipped, and no other.** It keeps its full strength while any of that cascade's marbles are rolling. Each marble from the screw, and each handful, starts one new cascade, and passes it on through the cups that it tips. Where cascades meet, a tip belongs to just one of them, so a drop's wash can differ from its preview if other marbles are rolling.
- **Top up never brings a cup to tipping,** counting the marbles on their way to it. So with the wall at rest and the screw stopped, it tips nothing. Unless a cup is flagged, it fills every cup, as far as it can without taking the rack's last 100 marbles.
- **Fill keeps to Top up's rules,** and changes no other cups than those chosen. What the page says of a shortage, after either one, is only tested.
- **Empty sends the chosen cups' marbles to the rack, and moves no others.** Neither Fill nor Empty changes an outlet or tips a cup, and neither does anything while a cup is flagged.
- **The wall remembers each cup's number of marbles from before each of the last 20 drops.** A marble that was rolling toward a cup counts as in it. Fill, Empty, Top up, redrawing, the screw and a refused drop change neither what's remembered nor the starting cup. Rewind goes back one drop, and opening a set-up forgets them all.
- **One Rewind takes a whole handful back,** however long the wall has run since, with or without the screw. Each cup gets the number that was remembered.
- **Rewinding or opening a set-up gives each cup exactly its number,** and shares the rest between the rack and the screw, as "Set-ups" says. It leaves no wash and nothing rolling from before, and sets the starting cup. Rewind leaves the layout as it's drawn. Any cup that's then full tips at once, so after a drop among rolling marbles, Rewind may not leave the wall still.
- **A rewound run repeats.** With the screw stopped, drop a handful and let the wall come to rest. Rewind, and at once drop the same number of marbles in that cup. That drop isn't refused or cut short, and every cup tips as often as before. If the rack cut the first handful short, "the same number" is the number that fell. Repeating a run that was rewound in mid-cascade is only tested.
- **A set-up comes back as it was,** from the 6,152 characters that it's kept and shared as. A text of any other length is refused, and no text can give the cups more than 4,000 marbles.
- **Each of a cup's outlets leads to a different neighbor,** in every layout that the page can hold. Link removes no outlet, Cut adds none, and only Cut can take a cup's last one.
- **Undo's history loses no layout that's marked as replaced.** Each new step leaves all of those in Undo's reach, along with the last 100 steps. Undo and Redo move by one layout, and drop none. That the page marks a layout when you agree to replace it, and adds a step for each change, is only tested.
- **A saved layout comes back as it was,** from the text that it's saved as.

The proofs stop short of the pointer, the browser's storage, the page's words and the picture. Of the page itself, two things are proved. Each frame takes up the drawn layout, runs the wall and then makes the preview, in that order and with the same controls. And when no marble is rolling, that preview is of the cup that Drop is pointing at. The proofs don't rule out a panic, since some indexes, sizes and counters are only checked as the page runs.

These are only tested:

- That frames turn into ticks at the chosen speed, and that a running screw turns at its rate.
- How the estimate follows the wall while the screw runs, between its fresh starts.
- How full a fresh wall's cups are. If marbles run short, every row gets the same share of what it would have held. The sum that shares them out is proved.
- The journeys, the eddy warning and its marks. They're compared with a plain model that follows a marble hop by hop, and with the equations that define a journey.
- How a finished wash fades, and the rectangle that it's drawn in.
- Which outlets a stroke changes, which cups it fills or empties, and that the ready-made layouts have a way down.
- That a pinch changes no outlet and moves no marble, and that a mouse doesn't join or end a finger's stroke. The fingers are simulated, and no test has a pen.
- That the rack's marbles are seen on the floor or the shelves and never over a cup, and that a crowd keeps apart and rolls toward the screw.
- Which cup a mouse, a finger or a key has chosen, and that the page passes on the layout that was drawn. Also its controls, numbers and words.
- Choosing the handful, that the page drops and previews the one that's shown, what it says of a short one, and that Fill, Top up and the screw ignore it.
- That the layout is stored, and isn't lost to another tab or an interrupted stroke. If it can't be stored, the page says so.
- That a text with a character changed is refused. It ends in a CRC-32, which is checked each time that it's read.
- Keep, Share and opening in the page: the names, the questions, several tabs at once, a full device, the address, stopping the screw, and bringing the starting cup into view. If the browser won't copy an address, a dialog shows it. That has been looked at, but has no test.
- That a phone gives the wall over half of its height, at sizes from 320 by 568 up, held either way.
- That nothing panics. Two tests play the full wall through random strokes, drops, top-ups and rewinds, and compare the preview and the real cascade with a plain model.
- The picture. The page's tests look at pixels for cups, chutes, lifts, marbles, the screw, washes, the preview's ink and outline, the flags, an eddy's rings and the starting cup's mark. They use a software GPU, and it hasn't been run on a real one. The chimes' pitches are tested, but nobody has listened to them.

To check it all, run `stet prove --thorough` and `stet test --thorough --scripts`.

## Choices where the brief is silent

- One stranded cup stops the whole machine, even if no marble from the screw could reach it.
- A tip that's caused by a cut counts toward the last marble that landed in the cup, so cuts that are far apart can share a wash. If that cascade is over, it gets a new wash.
- Where cascades meet, a tip belongs to the one whose marble landed last. So if other marbles are rolling, a dropped marble's wash can differ from the cups that were inked, though the marked cups are still just the ones that tip.
- A layout with room for every marble isn't flagged. The page says so if it runs dry.
- An outlet goes to one of a cup's six neighbors. Any that isn't downhill is a lift.
- A marble that's dropped by hand comes out of the rack. Its cup has no preview until its cascade is over or the pointer has left, so that the cascade can be seen.
- With an empty rack, the preview is of one marble, whatever the handful.
- The handful is shown, and can be changed, whichever tool is in hand. Changing it doesn't pick up Drop.
- A stroke follows only the finger, mouse or pen that began it. Another that hovers or moves neither extends nor ends it, but one that's pressed on the wall counts as a second finger.
- A second finger ends a stroke. If it comes within 0.3 seconds of the first, it's a pinch, which changes no outlet and moves no marble. So a finger's stroke waits that long to take effect, unless it lifts sooner. A mouse's or a pen's acts at once, and is kept as far as it got.
- The rack's marbles are only ever seen on the floor or the shelves. Those that land in a crowd push the ones ahead along, and those from an emptied cup go straight to the floor. That's only the picture, and none gets onto the screw any sooner. If Top up or a drop takes the back of a crowd, the rest slip back to where they'd have been.
- Empty takes the marbles that are in a cup. Any that are rolling toward it still land.
- A stroke of Fill or Empty crosses each cup that its ring goes round, so a straight line leaves no gaps. The tracks aren't colored for those two tools.
- Rewind leaves the count of the largest cascade alone. Opening a set-up resets it, as a ready-made layout does.
- The cups that are full when marbles are put back share one wash.
- Keep saves the wall as it was when Keep was pressed, and not when the name was finished. Names that differ in case are different names, and an accented letter or an emoji is one character.
- Opening a set-up doesn't ask if it has the layout that's already there. Choosing a ready-made layout asks as it always has, even if yours is kept.
- If you undo past a layout that you agreed to replace, and then draw, Redo is cleared but that layout isn't lost. Undo comes to it after all the other steps.
- A kept set-up that's damaged stays in the list until it's deleted, and the page says so if it's chosen.

## Limits

- A browser that's killed may lose its last saves.
- A stroke that's under way is dropped when another tab saves the layout.
- Browsers have no lock on their storage. If two tabs keep a set-up within a few milliseconds, there may be 31, or if they use one name, the later wins unasked.
- Some chat programs won't carry an address of over 6,000 characters.
- Tabs share a layout, so changing it in one, even by an address, can tip another's cups. Keep a set-up first.
- Nothing takes back the tips that a cut causes.
- A pen acts as a mouse, so its first tap drops.
- Fill's message counts every cup that the stroke left short at any point.
- A stroke goes on while the view moves, and past the view's edge.
- A held W goes on rewinding, and a double click on "Keep it" can reach the wall.
- Names that only look alike are different names.

## The code

It's all in site/src.

- rules/ has the machine in whole numbers, and its proofs. Start with machine.stet. least_action.stet explains why the order doesn't matter, draining.stet and winding_down.stet why a cascade ends, and riding_up.stet why a marble comes back.
- world.stet adds time, motion, washes, the preview and the drops to rewind. The files beside it hold the scene's geometry, the tools and the layouts.
- arrangement.stet has a set-up's marbles, set_up.stet and digits.stet its text, and naming.stet the rules for its name.
- journeys.stet works out the journeys, and eddies.stet has the two rules about them. The world imports neither.
- history.stet has Undo and Redo.
- promises.stet proves the rules that span several frames, and drawing.stet guards the layout that the page holds.
- draw/ has the shaders, and painter.stet puts them in order.
- page/ has the controls and the frame loop, and app.stet arranges them.

The page uses Stet's look, icons, dialog, menus, toasts, tooltips, shortcuts, storage and extra/gestures. It leaves extra/undo, which forgets its oldest step whatever that holds, and so can't spare a replaced layout. It takes extra/zoomable's rules and buttons but not its view, because the canvas has to be redrawn at each scale to stay sharp, and a drag has to be free to draw. The handful is a `menus.Menu` and not a `menus.Select`, which takes the page's shortcuts as typing while it has the focus. Kept set-ups have a key each in `Storage`, and not `storage.records`, which lists an item before it knows whether it could be saved.
