# Reviews

## 2027-01-08, of commit 18242fb

A cup is given as (column, row), from 0 at the top left. Each case begins by loading the page, stopping the screw and then choosing its layout. The page was run in test tabs, with a software GPU, and not on a real GPU or phone.

### Bugs, worst first

**1. A pinch with Cut or Route in hand sets off a cascade, and the set-up is lost.**

- *Input:* On Rain, press Top up: 2,016 in cups. Pick Cut. Put a finger on the chute that goes down to the right from (30, 0), put a second one down anywhere 50 ms later, and lift both. This was seen at 390 by 800 and at 1,420 by 960.
- *Right answer:* 2,016 in cups, and nothing tips. README.md says that a second finger within 0.3 seconds is a pinch, "and nothing is drawn, filled or emptied", and the help says to move the view with two fingers.
- *What it did:* 476 cups tipped, which left 1,950 in cups. The layout is still Rain's, so nothing shows why. Rewind is disabled, and Undo doesn't cover marbles. On Rain, about a third of the wall's area is near enough to a chute to be cut by a touch.
- With Route, a first finger that slides from (30, 0) into (31, 0) before the second lands tipped 529 cups, and left 1,952. That one pinch did no harm with Link, Comb or Empty.

**2. After a preview in an eddy, the estimate goes on being of marbles that are no longer there.**

- *Input:* On Switchbacks, comb up column 30 from row 26 to row 18, and press Top up. Pick Drop, start the screw, and set the handful to 20. Tap (28, 17) once. Tap Empty all, and then tap (60, 30) once.
- *Right answer:* About 11 cups, which is what the page says as soon as the screw is stopped. README.md says that the estimate is "from what the cups hold", and the whole wall now holds about 100 marbles.
- *What it did:* "At least 1,150 cups may tip. Still counting…", for all of the 30 seconds that the page was watched. Playing the same steps on the world alone, at 60 frames a second, that answer lasted for 200 seconds.

**3. Fill says that cups are short, and that there are no spares, when neither is so.**

- *Input:* On Ocean, press Top up, which leaves 100 in the rack. Choose 3×, and drop a marble in (30, 8). At once, drag Fill from (10, 31) to (19, 31). Keep the button down while the cascade refills the rack, drag back to (10, 31), and let go.
- *Right answer:* No message, since the way back filled all ten cups.
- *What it did:* "5 cups are still short, because there are no more spares." If the button was held until the wall was at rest, the rack then had 934, and a second stroke over those cups added none. Holding it for five seconds gave the same message, with 137 in the rack.

### For the owner to decide

These follow from what README.md says, but each could hurt a builder.

- **Should a shared address that's opened in a new tab spend the set-up in the old one?** With Lakes topped up in one tab (3,666 in cups), I opened an address with Rain's layout in another. Neither tab asked. The first took the new layout, 1,537 cups tipped, and 1,460 marbles were left in cups, with Rewind and Undo disabled. A clicked link usually does open a new tab.
- **Should another tab's stroke end the last chance to get a layout back?** I replaced my own layout with Rain, on the promise that Undo can bring it back until I leave or reload. After one stroke in a second tab, neither tab's Undo could reach it.
- **Should there be a way back from a mistaken cut?** On Lakes, after Top up, I cut the chute down to the left from (30, 2), and pressed Undo 0.1 seconds later. The chute came back, but 705 cups tipped, and there was no drop to rewind.
- **Should the preview say when the rack is empty?** With all 4,000 marbles in cups, it said "One more marble here tips 7 cups", though no marble can be dropped.
- **Should the same click repeat a run whose handful was cut short?** In the project's own test, a handful of 5 drops 2 marbles, and after Rewind it drops 5. Only README.md says to set the handful to 2.

### What else I tried, and found right

- The proved rules, in the page itself. I opened three random walls by address, and made 42 random drops and rewinds, with handfuls from 1 to 20. Each preview's number, and each cup's marbles as Share gave them, matched a model of my own, and there were always 4,000.
- An address with all 4,000 marbles in one cup, a handful that the rack cut short, and Rewind after a drop among rolling marbles.
- Shortcuts while Help, Keep or a menu is open, and with the focus on the slider or on a button that has just been disabled. An open Layouts menu shields the wall from a click.
- Whether the wall moves under the pointer when the hint changes, at 17 window sizes from 568 by 320 up.
- Keeping set-ups under odd names, such as markup, `__proto__`, a ready-made layout's name and 40 emoji.
- 120 random steps, with no panic.

I didn't try a killed browser, two tabs that keep a set-up within milliseconds, or the chimes.

## 2027-01-08, a second review, of commit aafb183

This looked where the first didn't, and doesn't repeat its findings. Cups are given and cases begin in the same way. The built page was run in a headless Chromium, at 1,420 by 960 unless it says otherwise. The GPU was in software, and the fingers and the pen were simulated.

### Bugs, worst first

**4. If the mouse stirs while a finger is on the wall, the tool acts on everything between the two.**

- *Input:* This needs a touch screen and a mouse or trackpad, as on many laptops. On Rain, press Top up: 2,016 in cups. Pick Empty, and leave the mouse over (5, 5). Put a finger on (50, 25), move the mouse by one pixel with no button down, and lift the finger.
- *Right answer:* 2,015 in cups, as it is if the mouse stays still. README.md says that Fill and Empty "act on just the cups that a stroke crosses", and the finger touched one.
- *What it did:* It emptied 66 cups, which left 1,950, and neither Undo nor Rewind covers that. A test tab gives the same, with `touch` and then `point` from looking.tests.
- With Cut, it took outlets from 66 cups, saved that layout, and turned 227 cups red. Undo does bring those back. A pen that hovered in place of the mouse took outlets from 67.

**5. When many marbles reach the floor at once, the rack's queue is drawn on the wall, and hides the lowest cups.**

- *Input:* Choose Rain, and then Ocean. Press Top up, and once nothing is rolling, press Undo. Look eight seconds later.
- *Right answer:* The marbles are on the floor or the rack's shelves, and every cup can be seen. README.md says that marbles that reach the floor "roll down a rack", and the rack has room for all 4,000.
- *What it did:* The page said that 3,765 were in the rack, but nearly all of its shelves were bare. About 3,000 marbles were in a dozen lines above the floor, on no shelf, and they covered rows 29 to 31 from side to side. On the world alone, some were above the floor for 112 seconds. The counts were right, so it's only the picture.
- Without Top up, row 31 was hidden ten seconds after Undo, and could be seen again at 60. Ordinary play gives a smaller case, of a line or so: on Lakes, press Top up and comb down from (32, 5) to (32, 31).

**6. With a pen, the first tap drops the marble, though the page says that it will only preview it.**

- *Input:* On a touch screen of 1,024 by 768, choose Lakes and press Top up: 3,666 in cups. The hint says "Tap a cup to see what one more marble would tip. Tap twice to drop it." Tap (30, 8) once, with a pen that doesn't hover.
- *Right answer:* A preview of 698 cups, and still 3,666 in cups, as the hint says. README.md and the help also say to tap twice on a touch screen.
- *What it did:* It dropped the marble, 698 cups tipped, and 3,309 were left in cups. It's an ordinary drop, so there's a Rewind for it.

### For the owner to decide

- **Should a replaced layout be lost after 100 steps of Undo?** The question says "Undo can bring yours back, but not once you've left or reloaded the page", and neither it nor README.md gives another limit. I replaced my own layout with Lakes, and drew 104 steps with Link and Shift, which is under two rows with a key held down. Undo was disabled after 100 presses, and my layout never came back.
- **Should a stroke act where the pointer didn't go, or where it can't be seen?** Zoomed in on Rain, I held the button down with Cut, scrolled out, and moved one pixel. That took outlets from 38 cups, in a line from (26, 4) to (0, 14). And a stroke of Empty that ran off the bottom of the wall's view, over the controls, went on emptying the cups behind them.
- **Should a held W go on rewinding?** Each repeat of the key takes back another drop, and there's no way forward again. One press and three repeats took back four of five drops.
- **Should a double click on "Keep it" reach the wall?** On Lakes, after Top up, the first click kept the set-up and closed the dialog. The second dropped a marble, and 698 cups tipped.
- **Should names that look alike be one name?** "Café" with its accent as one code point and as two were kept side by side, with no question. A name of just a zero-width space was kept too.

### What else I tried, and found right

- A double click or double tap on "Keep it" doesn't answer "Replace?", even where the two buttons overlap. Shortcuts do nothing behind the question about replacing a layout. A click or tap that closes Help, Keep or the handful's menu doesn't reach the wall.
- With the browser's storage blocked, drawing, Undo and Share work, and both the page and Keep say that they can't save.
- A killed browser lost a stroke and a set-up from three seconds before, as README.md warns, and still had a set-up from about 15 seconds before.
- Going to another page and back, a drop and Rewind across the loss of the GPU, letting go of the button off the wall, and windows so short that the wall has no height.
- An address with a query, with a full stop after it, with a broken % escape, and of 200,000 characters.
- Layouts with no outlets, with all of them, with a journey of five million million, and with one path through all 2,048 cups. Each loaded in about a second, and no frame's script took over 60 ms.
- Fifteen minutes of the machine's time on Ocean, at 480 marbles a minute. There were 4,000 marbles at each of six looks, and the page's memory didn't grow.
- The chimes start notes that fall in pitch with a cascade, and stop when they're turned off. Nobody listened.

I didn't try a real GPU, phone or pen, any browser but Chromium, or two tabs that keep a set-up within milliseconds.
