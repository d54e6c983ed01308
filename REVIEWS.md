# Reviews

## 2027-01-08, of commit 18242fb

A cup is given as (column, row), from 0 at the top left. Each case begins by loading the page, stopping the screw and then choosing its layout. The page was run in test tabs, with a software GPU, and not on a real GPU or phone.

### Bugs, worst first

**1. A pinch with Cut or Route in hand sets off a cascade, and the set-up is lost.**

- *Input:* On Rain, press Top up: 2,016 in cups. Pick Cut. Put a finger on the chute that goes down to the right from (30, 0), put a second one down anywhere 50 ms later, and lift both. This was seen at 390 by 800 and at 1,420 by 960.
- *Right answer:* 2,016 in cups, and nothing tips. README.md says that a second finger within 0.3 seconds is a pinch, "and nothing is drawn, filled or emptied", and the help says to move the view with two fingers.
- *What it did:* 476 cups tipped, which left 1,950 in cups. The layout is still Rain's, so nothing shows why. Rewind is disabled, and Undo doesn't cover marbles. On Rain, about a third of the wall's area is near enough to a chute to be cut by a touch.
- With Route, a first finger that slides from (30, 0) into (31, 0) before the second lands tipped 529 cups, and left 1,952. That one pinch did no harm with Link, Comb or Empty.

**2. After a preview in an eddy, the estimate goes on being of marbles that are no longer there.**

- *Input:* On Switchbacks, comb up column 30 from row 26 to row 18, and press Top up. Pick Drop, start the screw, and set the handful to 20. Tap (28, 17) once. Tap Empty all, and then tap (60, 30) once.
- *Right answer:* About 11 cups, which is what the page says as soon as the screw is stopped. README.md says that the estimate is "from what the cups hold", and the whole wall now holds about 100 marbles.
- *What it did:* "At least 1,150 cups may tip. Still counting…", for all of the 30 seconds that the page was watched. Playing the same steps on the world alone, at 60 frames a second, that answer lasted for 200 seconds.

**3. Fill says that cups are short, and that there are no spares, when neither is so.**

- *Input:* On Ocean, press Top up, which leaves 100 in the rack. Choose 3×, and drop a marble in (30, 8). At once, drag Fill from (10, 31) to (19, 31). Keep the button down while the cascade refills the rack, drag back to (10, 31), and let go.
- *Right answer:* No message, since the way back filled all ten cups.
- *What it did:* "5 cups are still short, because there are no more spares." If the button was held until the wall was at rest, the rack then had 934, and a second stroke over those cups added none. Holding it for five seconds gave the same message, with 137 in the rack.

### For the owner to decide

These follow from what README.md says, but each could hurt a builder.

- **Should a shared address that's opened in a new tab spend the set-up in the old one?** With Lakes topped up in one tab (3,666 in cups), I opened an address with Rain's layout in another. Neither tab asked. The first took the new layout, 1,537 cups tipped, and 1,460 marbles were left in cups, with Rewind and Undo disabled. A clicked link usually does open a new tab.
- **Should another tab's stroke end the last chance to get a layout back?** I replaced my own layout with Rain, on the promise that Undo can bring it back until I leave or reload. After one stroke in a second tab, neither tab's Undo could reach it.
- **Should there be a way back from a mistaken cut?** On Lakes, after Top up, I cut the chute down to the left from (30, 2), and pressed Undo 0.1 seconds later. The chute came back, but 705 cups tipped, and there was no drop to rewind.
- **Should the preview say when the rack is empty?** With all 4,000 marbles in cups, it said "One more marble here tips 7 cups", though no marble can be dropped.
- **Should the same click repeat a run whose handful was cut short?** In the project's own test, a handful of 5 drops 2 marbles, and after Rewind it drops 5. Only README.md says to set the handful to 2.

### What else I tried, and found right

- The proved rules, in the page itself. I opened three random walls by address, and made 42 random drops and rewinds, with handfuls from 1 to 20. Each preview's number, and each cup's marbles as Share gave them, matched a model of my own, and there were always 4,000.
- An address with all 4,000 marbles in one cup, a handful that the rack cut short, and Rewind after a drop among rolling marbles.
- Shortcuts while Help, Keep or a menu is open, and with the focus on the slider or on a button that has just been disabled. An open Layouts menu shields the wall from a click.
- Whether the wall moves under the pointer when the hint changes, at 17 window sizes from 568 by 320 up.
- Keeping set-ups under odd names, such as markup, `__proto__`, a ready-made layout's name and 40 emoji.
- 120 random steps, with no panic.

I didn't try a killed browser, two tabs that keep a set-up within milliseconds, or the chimes.
